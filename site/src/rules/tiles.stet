// Lays a card out on sheets of paper at its true size. Everything here is in millimeters.
import ./cards { Card }
import ./enlarger { Projection }
import ./grid { Grid, Point, corners_of }

// With its bleed and a heading, a tile fits on both A4 and US Letter.
pub const tile_width = 172
pub const tile_height = 196

// Each sheet shows this much more on every side, so that neighbors overlap.
pub const bleed = 4
pub const shown_width = tile_width + 2 * bleed
pub const shown_height = tile_height + 2 * bleed

// What fits exactly, as a 300 mm print does at 60%, mustn't be lost to a float's rounding.
const hair = 0.000001

pub data Tile { row: Int, column: Int, left: F64, top: F64 }

// One sheet, if that can show both the card and the picture's edge whole. Otherwise it's the fewest
// tiles that hold the card, which lies in the middle of them.
pub fn tiles_for(card: Card, grid: Grid) -> List<Tile> {
  (cutout, projection) = (card.cutout, card.projection)
  picture_end = Point { x: F64(grid.columns), y: F64(grid.rows) }
  (least, most) =
    corners_of([cutout.top_left, cutout.bottom_right, Point { x: 0.0, y: 0.0 }, picture_end])
  cell = projection.cell_on_card()
  is_shown_whole = (most.x - least.x) * cell <= F64(shown_width) + hair
    and (most.y - least.y) * cell <= F64(shown_height) + hair
  if is_shown_whole {
    return tiles_around(least.toward(most, 0.5), 1, 1, projection)
  }

  (width, height) = card.cut_size()
  (columns, rows) = (tiles_along(width, tile_width), tiles_along(height, tile_height))
  tiles_around(cutout.top_left.toward(cutout.bottom_right, 0.5), columns, rows, projection)
}

// `middle` is measured in cells.
fn tiles_around(middle: Point, columns: Int, rows: Int, projection: Projection) -> List<Tile> {
  left = middle.x * projection.cell_on_card() - F64(columns * tile_width) / 2.0
  top = middle.y * projection.cell_on_card() - F64(rows * tile_height) / 2.0
  List.filled_by(columns * rows, i => {
    (row, column) = (i / columns, i % columns)
    Tile { row, column, left: left + F64(column * tile_width), top: top + F64(row * tile_height) }
  })
}

fn tiles_along(length: Int, tile: Int) -> Int { max(1, length.ceil_div(tile)) }
