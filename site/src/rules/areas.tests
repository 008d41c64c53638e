test "patches of one level that don't touch are separate, and each is labeled in its middle" {
  levels: List<Level> = List.filled_by(45, cell => if cell % 9 == 5 { 0 } else { 6 })
  areas = areas_of(Painting { grid: Grid { columns: 9, rows: 5 }, levels })
  expect areas.map(it => (it.level, it.cells.size, it.heart, it.room)) == [
    (6, 25, Point { x: 2.5, y: 2.5 }, 3),
    (0, 5, Point { x: 5.5, y: 2.5 }, 1),
    (6, 15, Point { x: 7.5, y: 2.5 }, 2),
  ]
}
