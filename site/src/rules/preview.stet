// Predicts how a print will look. Nothing here feeds back into the times or the masks.
import ./grid { Grid }
import ./picture { Picture, cell_pixels }
import ./timer { Timer }
import ./units { ExactTime }

// How steeply the paper darkens with light. This is about a normal grade.
const contrast = 1.5

// The light on each cell, where 1 is what the base time gives.
pub data Light { grid: Grid, amounts: List<F64> }

pub fn Light.new(grid: Grid, soft_light: [ExactTime], timer: Timer) -> Light {
  base = F64(timer.ideal(0))
  Light { grid, amounts: soft_light.map(light => F64(light) / base) }
}

pub fn Light.even(grid: Grid) -> Light {
  Light { grid, amounts: List.filled(grid.cell_count(), 1.0) }
}

// Returns four bytes for each pixel of the print: red, green, blue and alpha.
pub fn develop(picture: Picture, light: Light) -> List<u8> {
  (columns, rows) = (picture.grid.columns, picture.grid.rows)
  strengths = light.amounts.map(amount => max(amount, 0.0).pow(contrast))
  stretched_rows =
    List.filled_by(rows, row => stretched(strengths[row * columns..(row + 1) * columns]))
  width = columns * cell_pixels
  var rgba = List.filled(picture.grays.size * 4, u8(255))
  for y in 0..rows * cell_pixels {
    (first, second, share) = cells_around(y, rows)
    above = stretched_rows[first]
    below = stretched_rows[second]
    for x in 0..width {
      pixel = y * width + x
      gray = darkened(picture.grays[pixel], above[x] + (below[x] - above[x]) * share)
      for channel in 0..3 { rgba[pixel * 4 + channel] = gray }
    }
  }

  rgba
}

// Turns a value for each cell of a row into one for each pixel.
fn stretched(values: [F64]) -> List<F64> {
  List.filled_by(values.size * cell_pixels, x => {
    (first, second, share) = cells_around(x, values.size)
    values[first] + (values[second] - values[first]) * share
  })
}

// The two cells whose centers a pixel lies between, and how far it is toward the second.
fn cells_around(pixel: Int, count: Int) -> (Int, Int, F64) {
  place = max((F64(pixel) + 0.5) / F64(cell_pixels) - 0.5, 0.0)
  first = place.floor().to_int_clamped()
  (first, min(first + 1, count - 1), place - F64(first))
}

// The paper's curve is taken to be a logistic one, on which more light multiplies the odds of black
// to white. Neither starts at zero, so that even a blank highlight can be burned in.
fn darkened(gray: u8, strength: F64) -> u8 {
  (white, black) = (F64(gray) + 2.0, 257.0 - F64(gray))
  u8((259.0 * white / (white + black * strength) - 1.5).to_int_clamped(0, 255))
}
