import ./grid { Point }

const small = Grid { columns: 3, rows: 2 }

test "later paint replaces earlier paint, and each level is counted" {
  first = Painting.blank(small).painted([true, true, false, false, false, false], 36)
  second = first.painted([false, true, true, false, false, false], -24)
  expect second.levels == [36, -24, -24, 0, 0, 0]
  expect second.level_uses().map(it => (it.level, it.cells)) == [(-24, 2), (0, 3), (36, 1)]
  expect Painting.blank(small).is_blank() and not second.is_blank()
}

expect small.cell_at(Point { x: 1.9, y: 1.0 }) == 4
expect small.cell_at(Point { x: 9.0, y: -2.0 }) == 2
expect small.neighbors(3) == [3, 4, 0, 3]
