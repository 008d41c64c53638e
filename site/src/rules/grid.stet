// The square cells that a picture is divided into. They're numbered row by row.
import json { Json }

// Every picture has this many cells along its long side.
pub const long_side = 120

pub type Side = Int where 1 <= it <= long_side

pub data Grid { columns: Side, rows: Side }
pub Grid is Json

// A place on the picture, measured in cells from its top left corner.
pub data Point { x: F64, y: F64 }

pub fn Point.distance_to(self, other: Point) -> F64 {
  (across, down) = (@x - other.x, @y - other.y)
  (across * across + down * down).sqrt()
}

// The point that's `share` of the way from this one to `other`.
pub fn Point.toward(self, other: Point, share: F64) -> Point {
  Point { x: @x + (other.x - @x) * share, y: @y + (other.y - @y) * share }
}

// The top left and bottom right of the smallest box that holds the points.
pub fn corners_of(points: [Point]) -> (Point, Point) {
  var least = points[0], most = points[0]
  for point in points {
    least = Point { x: min(least.x, point.x), y: min(least.y, point.y) }
    most = Point { x: max(most.x, point.x), y: max(most.y, point.y) }
  }

  (least, most)
}

pub fn Grid.cell_count(self) -> Size { @columns * @rows }

// Its width divided by its height.
pub fn Grid.shape(self) -> F64 { F64(@columns) / F64(@rows) }

// A place that's off the picture gets the nearest cell on its edge.
pub fn Grid.nearest_cell(self, column: Int, row: Int) -> Size {
  claim result < @cell_count()

  row.clamp(0, @rows - 1) * @columns + column.clamp(0, @columns - 1)
}

pub fn Grid.cell_at(self, point: Point) -> Size {
  @nearest_cell(point.x.floor().to_int_clamped(), point.y.floor().to_int_clamped())
}

pub fn Grid.center_of(self, cell: Int) -> Point {
  Point { x: F64(cell % @columns) + 0.5, y: F64(cell / @columns) + 0.5 }
}

// The cells on its four sides. At the picture's edge, the cell stands in for the missing one.
pub fn Grid.neighbors(self, cell: Int) -> [Int; 4] {
  (column, row) = (cell % @columns, cell / @columns)
  [
    @nearest_cell(column - 1, row),
    @nearest_cell(column + 1, row),
    @nearest_cell(column, row - 1),
    @nearest_cell(column, row + 1),
  ]
}
