import ./cards { Cutout }
import ./enlarger { Enlarger }
import ./grid { Side }

// Only its corners and its scale matter to the tiles.
fn card_between(top_left: Point, bottom_right: Point, projection: Projection) -> Card {
  cutout = Cutout { margin: 6, path: "", top_left, bottom_right, pieces: 1, is_held: true }
  Card { step: 1, cutout, projection }
}

// The picture is 240 mm each way on this card, so its edge never fits on one sheet.
fn corners(width: F64, height: F64) -> List<(F64, F64)> {
  (top_left, bottom_right) = (Point { x: 0.0, y: 0.0 }, Point { x: width / 2.0, y: height / 2.0 })
  card = card_between(top_left, bottom_right, Enlarger { print_length: 480 }.projection_from(50))
  tiles_for(card, Grid { columns: 120, rows: 120 }).map(it => (it.left, it.top))
}

expect corners(0.0, 0.0) == [(-86.0, -98.0)]
expect corners(172.0, 196.0) == [(0.0, 0.0)]
expect corners(174.0, 200.0) == [(-85.0, -96.0), (87.0, -96.0), (-85.0, 100.0), (87.0, 100.0)]

// Where each tile starts along one side, if just enough of them are centered on the card.
fn starts(length: Int, tile: Int) -> List<F64> {
  var count = 1
  while count * tile < length { count += 1 }
  List.filled_by(count, i => F64(length - count * tile) / 2.0 + F64(i * tile))
}

test "a card of any size is covered row by row, with no sheet to spare" {
  for width in [1, 171, 172, 173, 344, 345, 700] {
    for height in [1, 196, 197, 392, 393, 700] {
      expect corners(F64(width), F64(height))
        == starts(height, 196).flat_map(top => starts(width, 172).map(left => (left, top)))
    }
  }
}

// A place along a side of the picture, or in the margin beyond it, as a percentage of that side.
type Percent = Int where -10 <= it <= 110

// Whether one sheet shows everything between these corners, which are in millimeters.
fn shows(tile: Tile, left: F64, top: F64, right: F64, bottom: F64) -> Bool {
  tile.left - 4.001 <= left
    and right <= tile.left + 176.001
    and tile.top - 4.001 <= top
    and bottom <= tile.top + 200.001
}

test "a card and the picture's edge are shown whole if they fit together, at no cost in sheets" (
  across: [Percent; 2],
  down: [Percent; 2],
  short_side: Side,
  is_upright: Bool,
  projection: Projection,
) {
  (columns, rows) = if is_upright { (short_side, 120) } else { (120, short_side) }
  (top_left, bottom_right) = corners_of([0, 1].map(i => Point {
    x: F64(across[i] * columns) / 100.0,
    y: F64(down[i] * rows) / 100.0,
  }))

  card = card_between(top_left, bottom_right, projection)
  tiles = tiles_for(card, Grid { columns, rows })
  (width, height) = card.cut_size()
  expect tiles.size <= starts(width, 172).size * starts(height, 196).size

  cell = projection.cell_on_card()
  (left, right) = (min(0.0, top_left.x) * cell, max(F64(columns), bottom_right.x) * cell)
  (top, bottom) = (min(0.0, top_left.y) * cell, max(F64(rows), bottom_right.y) * cell)
  if right - left <= 180.0 and bottom - top <= 204.0 {
    expect tiles.size == 1 and shows(tiles[0], left, top, right, bottom)
  }

  for (tile, corner) in [(tiles[0], top_left), (tiles[tiles.size - 1], bottom_right)] {
    expect shows(tile, corner.x * cell, corner.y * cell, corner.x * cell, corner.y * cell)
  }
}

test "a picture that's exactly as wide as a sheet is shown whole, and a wider one gives way to the card" {
  (top_left, bottom_right) = (Point { x: 10.0, y: 10.0 }, Point { x: 20.0, y: 20.0 })
  grid = Grid { columns: 120, rows: 80 }
  for (print_length, height) in [(180, 0), (200, 10), (225, 20), (300, 40), (400, 55), (600, 70)] {
    card = card_between(top_left, bottom_right, Enlarger { print_length }.projection_from(height))
    expect tiles_for(card, grid)[0].left.is_near(4.0, 0.001)
  }

  wider = card_between(top_left, bottom_right, Enlarger { print_length: 181 }.projection_from(0))
  expect tiles_for(wider, grid)[0].left < -60.0
}
