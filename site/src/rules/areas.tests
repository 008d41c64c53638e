test "patches of one level that don't touch are separate, and each is labeled in its middle" {
  levels: List<Level> = List.filled_by(45, cell => if cell % 9 == 5 { 0 } else { 6 })
  expect areas_of(Painting { grid: Grid { columns: 9, rows: 5 }, levels }) == [
    Area { level: 6, heart: Point { x: 2.5, y: 2.5 }, room: 3 },
    Area { level: 0, heart: Point { x: 5.5, y: 2.5 }, room: 1 },
    Area { level: 6, heart: Point { x: 7.5, y: 2.5 }, room: 2 },
  ]
}
