import ./grid { Point }

fn corners(width: F64, height: F64) -> List<(F64, F64)> {
  (top_left, bottom_right) = (Point { x: 0.0, y: 0.0 }, Point { x: width / 2.0, y: height / 2.0 })
  card = Card { step: 1, path: "", top_left, bottom_right, pieces: 1, is_held: true }
  tiles_for(card, Enlarger { print_length: 480, card_height: 50 }).map(it => (it.left, it.top))
}

expect corners(0.0, 0.0) == [(-86.0, -98.0)]
expect corners(172.0, 196.0) == [(0.0, 0.0)]
expect corners(174.0, 200.0) == [(-85.0, -96.0), (87.0, -96.0), (-85.0, 100.0), (87.0, 100.0)]

// Where each tile starts along one side, if just enough of them are centered on the card.
fn starts(length: Int, tile: Int) -> List<F64> {
  var count = 1
  while count * tile < length { count += 1 }
  List.filled_by(count, i => F64(length - count * tile) / 2.0 + F64(i * tile))
}

test "a card of any size is covered row by row, with no sheet to spare" {
  for width in [1, 171, 172, 173, 344, 345, 700] {
    for height in [1, 196, 197, 392, 393, 700] {
      expect corners(F64(width), F64(height))
        == starts(height, 196).flat_map(top => starts(width, 172).map(left => (left, top)))
    }
  }
}
