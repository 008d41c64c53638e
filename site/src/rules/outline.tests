// Reads a path back, and counts the lines that a ray from the point crosses.
pub fn encloses(path: Str, x: F64, y: F64) -> Bool {
  var crossings = 0
  for part in path.replace("M", "").split('Z') {
    points = part.split('L').list().filter_map(pair => read_point(pair))
    for i, from in points {
      to = points[(i + 1) % points.size]
      if (from.y > y) == (to.y > y) { continue }
      if from.x + (y - from.y) / (to.y - from.y) * (to.x - from.x) > x { crossings += 1 }
    }
  }

  crossings % 2 == 1
}

fn read_point(pair: Str) -> Point? {
  (x, some(y)) = pair.cut(' ') else return none
  Point { x: try x.to_float(), y: try y.to_float() }
}

test "a path encloses the centers of its own cells, and no others" (cells: [Bool; 30]) {
  for margin in [0, 2] {
    path = Outline(Grid { columns: 6, rows: 5 }, cells, margin).path()
    for cell, is_inside in cells {
      expect encloses(path, F64(cell % 6) + 0.5, F64(cell / 6) + 0.5) == is_inside
    }
  }
}

const square = Grid { columns: 3, rows: 3 }

test "a hole is a loop of its own" {
  expect Outline(square, List.filled_by(9, cell => cell != 4), 0).loops.size == 2
  expect Outline(square, [false; 9], 0).path() == ""
}

test "only cells on the picture's edge run on into the margin" {
  path = Outline(square, List.filled_by(9, cell => cell is 1 | 4), 3).path()
  expect encloses(path, 1.5, -2.5)
  expect not encloses(path, 1.5, -3.5) and not encloses(path, 1.5, 3.5)
}
