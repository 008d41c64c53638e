// Lays a card out on sheets of paper at its true size. Everything here is in millimeters.
import ./cards { Card }
import ./enlarger { Enlarger }

// With its bleed and a heading, a tile fits on both A4 and US Letter.
pub const tile_width = 172
pub const tile_height = 196

// Each sheet shows this much more on every side, so that neighbors overlap.
pub const bleed = 4

pub data Tile { row: Int, column: Int, left: F64, top: F64 }

// The fewest tiles that hold the card, which lies in the middle of them.
pub fn tiles_for(card: Card, enlarger: Enlarger) -> List<Tile> {
  (width, height) = card.cut_size(enlarger)
  (columns, rows) = (tiles_along(width, tile_width), tiles_along(height, tile_height))
  middle = card.top_left.toward(card.bottom_right, 0.5)
  left = middle.x * enlarger.cell_on_card() - F64(columns * tile_width) / 2.0
  top = middle.y * enlarger.cell_on_card() - F64(rows * tile_height) / 2.0
  List.filled_by(columns * rows, i => {
    (row, column) = (i / columns, i % columns)
    Tile { row, column, left: left + F64(column * tile_width), top: top + F64(row * tile_height) }
  })
}

fn tiles_along(length: Int, tile: Int) -> Int { max(1, length.ceil_div(tile)) }
