// Which cells a gesture covers.
import ./grid { Grid, Point }
import ./picture { Picture }

pub type Tool = brush | lasso | wand

pub data Gesture { tool: Tool, radius: F64, path: List<Point> } where not path.is_empty()

// How far a gray may be from the one under the wand, and how much each cell of dragging adds.
const wand_range = 26.0
const wand_range_per_cell = 3.0

pub fn Gesture.cells(self, picture: Picture) -> List<Bool> {
  match @tool {
    :brush => brushed(picture.grid, @path, @radius)
    :lasso => lassoed(picture.grid, @path)
    :wand => {
      dragged = @path[0].distance_to(@path[@path.size - 1])
      similar(picture, @path[0], wand_range + wand_range_per_cell * dragged)
    }
  }
}

// The cells whose centers are within `radius` of the path.
pub fn brushed(grid: Grid, path: [Point], radius: F64) -> List<Bool> {
  var cells = List.filled(grid.cell_count(), false)
  for i, to in path {
    from = path[max(i - 1, 0)]
    (left, right) = span(from.x, to.x, radius, grid.columns)
    (top, bottom) = span(from.y, to.y, radius, grid.rows)
    for row in top..bottom {
      for column in left..right {
        cell = row * grid.columns + column
        if not cells[cell] {
          cells[cell] = distance_to_line(grid.center_of(cell), from, to) <= radius
        }
      }
    }
  }

  cells
}

// The range of columns or rows that a brush can touch as it goes from `a` to `b`.
fn span(a: F64, b: F64, radius: F64, count: Int) -> (Int, Int) {
  (
    (min(a, b) - radius).to_int_clamped(0, count),
    (max(a, b) + radius + 1.0).to_int_clamped(0, count),
  )
}

fn distance_to_line(point: Point, from: Point, to: Point) -> F64 {
  (across, down) = (to.x - from.x, to.y - from.y)
  length_squared = across * across + down * down
  if length_squared == 0.0 { return point.distance_to(from) }
  share = ((point.x - from.x) * across + (point.y - from.y) * down) / length_squared
  point.distance_to(from.toward(to, share.clamp(0.0, 1.0)))
}

// The cells that the path winds around. A hand that overshoots its start leaves no hole.
pub fn lassoed(grid: Grid, path: [Point]) -> List<Bool> {
  var cells = List<Bool>()
  for row in 0..grid.rows {
    var winding = 0
    for turn in crossings(path, F64(row) + 0.5, grid.columns) {
      winding += turn
      cells.push(winding != 0)
    }
  }

  cells
}

// For each column, how often the path goes down through `y` just before its center, less the times
// that it goes up.
fn crossings(path: [Point], y: F64, columns: Int) -> List<Int> {
  var turns = List.filled(columns, 0)
  for i, from in path {
    to = path[(i + 1) % path.size]
    if (from.y > y) == (to.y > y) { continue }
    x = from.toward(to, (y - from.y) / (to.y - from.y)).x
    column = (x + 0.5).to_int_clamped(0, columns)
    if column < columns {
      turns[column] += if to.y > y { 1 } else { -1 }
    }
  }

  turns
}

// The cells that can be reached from `start` without leaving its range of grays.
fn similar(picture: Picture, start: Point, range: F64) -> List<Bool> {
  first = picture.grid.cell_at(start)
  tone = picture.tone_of(first)
  var cells = List.filled(picture.grid.cell_count(), false)
  var waiting: List<Int> = [first]
  while waiting.pop() is some(cell) {
    if cells[cell] or F64((picture.tone_of(cell) - tone).abs()) > range { continue }
    cells[cell] = true
    waiting.extend(picture.grid.neighbors(cell))
  }

  without_pinholes(picture.grid, without_pinholes(picture.grid, cells))
}

// Grain and small details would leave gaps that nobody could cut.
fn without_pinholes(grid: Grid, cells: [Bool]) -> List<Bool> {
  List.filled_by(
    cells.size,
    cell => cells[cell] or grid.neighbors(cell).count(it => cells[it]) >= 3,
  )
}
