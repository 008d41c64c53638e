// Traces smooth lines around a set of cells, for a knife to follow.
import ./grid { Grid, Point, corners_of }

// A line starts half a cell from the nearest centers. It strays by less than that as it's smoothed,
// so every center stays on its own side.
const most_stray = 0.44

// How many points on each side of a point are averaged with it.
const smoothing_reach = 7

// Closed loops, which enclose the cells by the even-odd rule.
pub data Outline { loops: List<List<Point>> }

// A set of cells, in which those on the picture's edge run on for `margin` cells past it.
data Shape { grid: Grid, cells: [Bool], margin: Int }

fn Shape.has(self, x: Int, y: Int) -> Bool {
  is_in_margin = -@margin <= x < @grid.columns + @margin and -@margin <= y < @grid.rows + @margin
  is_in_margin and @cells[@grid.nearest_cell(x, y)]
}

// One side of a cell that's in the shape. The step (out_x, out_y) crosses it and leaves the shape.
data Edge { x: Int, y: Int, out_x: Int, out_y: Int }

fn Edge.middle(self) -> Point {
  Point { x: F64(2 * @x + 1 + @out_x) / 2.0, y: F64(2 * @y + 1 + @out_y) / 2.0 }
}

pub fn Outline.new(grid: Grid, cells: [Bool], margin: Int) -> Outline {
  shape = Shape { grid, cells, margin }
  var loops = List<List<Point>>()

  // Every loop runs along the top of some cell, so it's enough to look for those edges.
  var traced_tops = Set<(Int, Int)>()
  for x in -margin..grid.columns + margin {
    var is_inside = false
    for y in -margin..grid.rows + margin {
      was_inside = replace(edit is_inside, shape.has(x, y))
      if was_inside or not is_inside or traced_tops.has((x, y)) { continue }
      edges = shape.walk_from(Edge { x, y, out_x: 0, out_y: -1 })
      for edge in edges {
        if edge.out_y == -1 { traced_tops.add((edge.x, edge.y)) }
      }

      loops.push(smoothed(edges.map(edge => edge.middle())))
    }
  }

  Outline { loops }
}

fn Shape.walk_from(self, start: Edge) -> List<Edge> {
  var edges: List<Edge> = [start]
  var edge = @edge_after(start)
  while edge != start {
    edges.push(edge)
    edge = @edge_after(edge)
  }

  edges
}

// Goes one edge further, keeping the shape on the right.
fn Shape.edge_after(self, edge: Edge) -> Edge {
  (along_x, along_y) = (-edge.out_y, edge.out_x)
  (x, y) = (edge.x + along_x, edge.y + along_y)
  if not @has(x, y) { return Edge { ..edge, out_x: along_x, out_y: along_y } }
  if not @has(x + edge.out_x, y + edge.out_y) { return Edge { ..edge, x, y } }
  Edge { x: x + edge.out_x, y: y + edge.out_y, out_x: -along_x, out_y: -along_y }
}

// Averaging shrinks a curve, so what a second round would take off is added back. That would bow a
// straight edge near its corners, so the loop is held to the box that it began in.
fn smoothed(anchors: [Point]) -> List<Point> {
  once = averaged(anchors)
  twice = averaged(once)
  (least, most) = corners_of(anchors)
  List.filled_by(anchors.size, i => {
    point = twice[i].toward(once[i], 2.0)
    boxed = Point { x: point.x.clamp(least.x, most.x), y: point.y.clamp(least.y, most.y) }
    kept_near(anchors[i], boxed)
  })
}

fn averaged(points: [Point]) -> List<Point> {
  reach = min(smoothing_reach, points.size / 8)
  List.filled_by(points.size, i => {
    var x = 0.0, y = 0.0
    for offset in -reach..=reach {
      weight = F64(reach + 1 - offset.abs()) / F64((reach + 1) * (reach + 1))
      point = points[(i + offset).floor_mod(points.size)]
      x += point.x * weight
      y += point.y * weight
    }

    Point { x, y }
  })
}

fn kept_near(anchor: Point, point: Point) -> Point {
  stray = (point.x - anchor.x).abs() + (point.y - anchor.y).abs()
  if stray <= most_stray { point } else { anchor.toward(point, most_stray / stray) }
}

// The `d` of an SVG path.
pub fn Outline.path(self) -> Text {
  var path = ""
  for points in @loops {
    for i, point in points {
      path.add(if i == 0 { "M" } else { "L" })
      path.add("{point.x.to_fixed(2)} {point.y.to_fixed(2)}")
    }

    path.add("Z")
  }

  path
}
