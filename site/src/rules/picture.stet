// A black-and-white picture, as it would print at the base time with no cards.
import ./grid { Grid, Side, long_side }

// The pixels along one side of a cell.
pub const cell_pixels = 8

pub data Picture { grid: Grid, grays: List<u8> }
  where grays.size == grid.cell_count() * cell_pixels * cell_pixels

// With the picture's long side at just `long_side` cells, these cells lie within this side of it,
// and leave less than one over. A side that's thinner than a cell has to have one all the same.
spec fn spans(cells: Int, length: Int, longest: Int) -> Bool {
  (cells == 1 or cells * longest <= length * long_side)
    and length * long_side < (cells + 1) * longest
}

// Cards are scaled by the print's long side, so the grid has to have all of that.
pub fn grid_for(width: Int, height: Int) -> Grid {
  require width > 0 and height > 0
  claim spans(result.columns, width, max(width, height))
  claim spans(result.rows, height, max(width, height))

  longest = max(width, height)
  Grid { columns: cells_along(width, longest), rows: cells_along(height, longest) }
}

fn cells_along(length: Int, longest: Int) -> Side { max(1, length * long_side / longest) }

// `rgba` has four bytes for each pixel. The weights are those of Rec. 601.
pub fn Picture.from_rgba(grid: Grid, rgba: [u8]) -> Picture {
  require rgba.size == 4 * grid.cell_count() * cell_pixels * cell_pixels

  grays = List.filled_by(rgba.size / 4, pixel => {
    at = pixel * 4
    u8((299 * Int(rgba[at]) + 587 * Int(rgba[at + 1]) + 114 * Int(rgba[at + 2]) + 500) / 1000)
  })

  Picture { grid, grays }
}

// A cell's average gray.
pub fn Picture.tone_of(self, cell: Int) -> Int {
  (left, top) = (cell % @grid.columns * cell_pixels, cell / @grid.columns * cell_pixels)
  var total = 0
  for y in top..top + cell_pixels {
    start = y * @grid.columns * cell_pixels + left
    for pixel in start..start + cell_pixels { total += @grays[pixel] }
  }

  total / (cell_pixels * cell_pixels)
}
