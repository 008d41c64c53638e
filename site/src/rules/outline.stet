// Traces smooth lines around a set of cells, for a knife to follow.
import ./grid { Grid, Point, corners_of }

// Each point of a line lies between the center of a cell that's inside and one that's outside.
// Smoothing slides it less than half a cell toward either, so every center stays on its own side.
const most_slide = 0.45

// How many points on each side of a point are averaged with it.
const smoothing_reach = 7

// Closed loops, which enclose the cells by the even-odd rule.
pub data Outline { loops: List<List<Point>> }

// A set of cells, in which those on the picture's edge run on for `margin` cells past it.
data Shape { grid: Grid, cells: [Bool], margin: Int }

fn Shape.has(self, x: Int, y: Int) -> Bool {
  is_in_margin = -@margin <= x < @grid.columns + @margin and -@margin <= y < @grid.rows + @margin
  is_in_margin and @cells[@grid.nearest_cell(x, y)]
}

// One side of a cell that's in the shape. The step (out_x, out_y) crosses it and leaves the shape.
data Edge { x: Int, y: Int, out_x: Int, out_y: Int }

// The edge's middle, moved outward by `slide`.
fn Edge.crossing(self, slide: F64) -> Point {
  out = 0.5 + slide.clamp(-most_slide, most_slide)
  Point { x: F64(@x) + 0.5 + F64(@out_x) * out, y: F64(@y) + 0.5 + F64(@out_y) * out }
}

// The crossing that's nearest to the tangent of a curve through three points.
fn Edge.meet(self, before: Point, at: Point, after: Point) -> Point {
  middle = @crossing(0.0)
  (normal_x, normal_y) = (after.y - before.y, before.x - after.x)
  facing = F64(@out_x) * normal_x + F64(@out_y) * normal_y
  if facing <= 0.0 { return middle }
  @crossing(((at.x - middle.x) * normal_x + (at.y - middle.y) * normal_y) / facing)
}

pub fn Outline.new(grid: Grid, cells: [Bool], margin: Int) -> Outline {
  shape = Shape { grid, cells, margin }
  var loops = List<List<Point>>()

  // Every loop runs along the top of some cell, so it's enough to look for those edges.
  var traced_tops = Set<(Int, Int)>()
  for x in -margin..grid.columns + margin {
    var is_inside = false
    for y in -margin..grid.rows + margin {
      was_inside = replace(edit is_inside, shape.has(x, y))
      if was_inside or not is_inside or traced_tops.has((x, y)) { continue }
      edges = shape.walk_from(Edge { x, y, out_x: 0, out_y: -1 })
      for edge in edges {
        if edge.out_y == -1 { traced_tops.add((edge.x, edge.y)) }
      }

      loops.push(smoothed(edges))
    }
  }

  Outline { loops }
}

fn Shape.walk_from(self, start: Edge) -> List<Edge> {
  var edges: List<Edge> = [start]
  var edge = @edge_after(start)
  while edge != start {
    edges.push(edge)
    edge = @edge_after(edge)
  }

  edges
}

// Goes one edge further, keeping the shape on the right.
fn Shape.edge_after(self, edge: Edge) -> Edge {
  (along_x, along_y) = (-edge.out_y, edge.out_x)
  (x, y) = (edge.x + along_x, edge.y + along_y)
  if not @has(x, y) { return Edge { ..edge, out_x: along_x, out_y: along_y } }
  if not @has(x + edge.out_x, y + edge.out_y) { return Edge { ..edge, x, y } }
  Edge { x: x + edge.out_x, y: y + edge.out_y, out_x: -along_x, out_y: -along_y }
}

// Averaging shrinks a curve, so what a second round would take off is added back. That would bow a
// straight edge near its corners, so the loop is held to the box that it began in.
fn smoothed(edges: [Edge]) -> List<Point> {
  count = edges.size
  middles = edges.map(edge => edge.crossing(0.0))
  (least, most) = corners_of(middles)
  once = averaged(middles)
  twice = averaged(once)
  curve = List.filled_by(count, i => twice[i].toward(once[i], 2.0))
  List.filled_by(count, i => {
    point = edges[i].meet(curve[(i + count - 1) % count], curve[i], curve[(i + 1) % count])
    Point { x: point.x.clamp(least.x, most.x), y: point.y.clamp(least.y, most.y) }
  })
}

fn averaged(points: [Point]) -> List<Point> {
  reach = min(smoothing_reach, points.size / 8)
  List.filled_by(points.size, i => {
    var x = 0.0, y = 0.0
    for offset in -reach..=reach {
      weight = F64(reach + 1 - offset.abs()) / F64((reach + 1) * (reach + 1))
      point = points[(i + offset).floor_mod(points.size)]
      x += point.x * weight
      y += point.y * weight
    }

    Point { x, y }
  })
}

// The `d` of an SVG path.
pub fn Outline.path(self) -> Text {
  var path = ""
  for points in @loops {
    for i, point in points {
      path.add(if i == 0 { "M" } else { "L" })
      path.add("{point.x.to_fixed(2)} {point.y.to_fixed(2)}")
    }

    path.add("Z")
  }

  path
}
