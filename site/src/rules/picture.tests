expect grid_for(6000, 4000) == Grid { columns: 120, rows: 80 }
expect grid_for(4, 5) == Grid { columns: 96, rows: 120 }
expect grid_for(9000, 1) == Grid { columns: 120, rows: 1 }

test "green is lighter than red, which is lighter than blue" {
  var rgba: List<u8> = [255, 0, 0, 255, 0, 255, 0, 255, 0, 0, 255, 255]
  rgba.grow_by(61 * 4, 255)
  expect Picture.from_rgba(Grid { columns: 1, rows: 1 }, rgba).grays[..4] == [76, 150, 29, 255]
}

test "a cell's tone is the average of its own pixels" {
  grays = List.filled_by(24 * 16, pixel => u8(pixel / 24 * 10 + pixel % 24 * 2))
  picture = Picture { grid: Grid { columns: 3, rows: 2 }, grays }
  expect List.filled_by(6, cell => picture.tone_of(cell)) == [42, 58, 74, 122, 138, 154]
}
