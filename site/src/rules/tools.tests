const small = Grid { columns: 6, rows: 4 }

// The left half has one bright speck, and the right half is two lighter stripes.
fn striped() -> Picture {
  grays = List.filled_by(48 * 32, pixel => {
    (column, row) = (pixel % 48 / 8, pixel / 48 / 8)
    u8(if (column, row) == (1, 1) { 255 } else { [50, 60, 70, 85, 200, 50][column] })
  })

  Picture { grid: small, grays }
}

fn drawn(tool: Tool, path: [(F64, F64)]) -> List<Text> {
  gesture = Gesture { tool, radius: 1.0, path: path.map(((x, y)) => Point { x, y }) }
  marks = gesture.cells(striped()).map(is_covered => if is_covered { "#" } else { "." })
  List.filled_by(4, row => marks[row * 6..row * 6 + 6].join(""))
}

test "a dab is round, and a fast stroke has no gaps" {
  expect drawn(:brush, [(1.5, 1.5)]) == [".#....", "###...", ".#....", "......"]
  expect drawn(:brush, [(1.0, 3.0), (90.0, 3.0)]) == ["......", "......", "######", "######"]
}

test "a stroke follows its bends" {
  expect drawn(:brush, [(0.5, 0.0), (6.0, 0.0), (6.0, 4.0)])
    == ["######", ".....#", ".....#", ".....#"]
}

test "a lasso closes itself, and may leave the picture" {
  triangle = [(-1.0, -1.0), (5.2, -1.0), (-1.0, 5.2)]
  expect drawn(:lasso, triangle) == ["####..", "###...", "##....", "#....."]
  expect drawn(:lasso, triangle[..] + triangle) == drawn(:lasso, triangle)
  expect drawn(:lasso, triangle.reversed()) == drawn(:lasso, triangle)
  expect drawn(:lasso, [(2.0, 2.0)]) == ["......", "......", "......", "......"]
}

test "the wand fills joined tones and their specks, and reaches further when it's dragged" {
  expect drawn(:wand, [(0.5, 0.5)]) == ["###...", "###...", "###...", "###..."]
  expect drawn(:wand, [(0.5, 0.5), (4.5, 0.5)]) == ["####..", "####..", "####..", "####.."]
}
