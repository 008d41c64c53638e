import ./grid { Point }

fn corners(width: F64, height: F64) -> List<(F64, F64)> {
  (top_left, bottom_right) = (Point { x: 0.0, y: 0.0 }, Point { x: width / 2.0, y: height / 2.0 })
  card = Card { step: 1, path: "", top_left, bottom_right, loose_pieces: 0 }
  tiles_for(card, Enlarger { print_length: 480, card_height: 50 }).map(it => (it.left, it.top))
}

expect corners(0.0, 0.0) == [(-86.0, -98.0)]
expect corners(172.0, 196.0) == [(0.0, 0.0)]
expect corners(174.0, 200.0) == [(-85.0, -96.0), (87.0, -96.0), (-85.0, 100.0), (87.0, 100.0)]
