// The shapes to cut, one for each step after the base exposure.
import ./enlarger { Projection }
import ./grid { Grid, Point, corners_of }
import ./outline { Outline }
import ./plan { Plan, Step }

const least_margin = 6

// The path and its corners are measured in cells. If any piece reaches the picture's edge, one such
// piece is held by hand. Every other piece is on a wire.
pub data Card {
  key step: Int,
  path: Text,
  top_left: Point,
  bottom_right: Point,
  pieces: Int,
  is_held: Bool,
}

// How many cells a card runs past the picture, so that its soft edge leaks no light back in.
pub fn margin_for(projection: Projection) -> Int {
  max(least_margin, projection.blur_radius().ceil().to_int_clamped() + 2)
}

// The card is traced around just the cells that the step covers.
spec fn is_cut_for(card: Card, step: Step, grid: Grid, margin: Int) -> Bool {
  covered = step.uncovered.map(is_lit => not is_lit)
  if Outline(grid, covered, margin) returns outline and outline.path() returns path {
    card.path == path
  }
}

// `margins` has one for each step.
pub fn cards_of(plan: Plan, grid: Grid, margins: [Int]) -> List<Card> {
  claim result.size == plan.steps.size - 1
  claim every i, card in result {
    card.step == i + 1 and is_cut_for(card, plan.steps[i + 1], grid, margins[i + 1])
  }

  var cards = List<Card>()
  for step in 1..plan.steps.size {
    outline = Outline(grid, plan.steps[step].uncovered.map(it => not it), margins[step])
    (top_left, bottom_right) = corners_of(outline.loops.flat_map(points => points))
    pieces = outline.loops.count(points => is_piece(points))
    is_held = not (is_within(top_left, grid) and is_within(bottom_right, grid))
    cards.push(Card { step, path: outline.path(), top_left, bottom_right, pieces, is_held })
  }

  cards
}

// A piece is traced clockwise, which gives it a positive area, and a hole is traced the other way.
fn is_piece(points: [Point]) -> Bool {
  var area = 0.0
  for i, from in points {
    to = points[(i + 1) % points.size]
    area += from.x * to.y - to.x * from.y
  }

  area > 0.0
}

fn is_within(point: Point, grid: Grid) -> Bool {
  0.0 < point.x < F64(grid.columns) and 0.0 < point.y < F64(grid.rows)
}

// Its width and height once it's cut, in whole millimeters.
pub fn Card.cut_size(self, projection: Projection) -> (Int, Int) {
  width = (@bottom_right.x - @top_left.x) * projection.cell_on_card()
  height = (@bottom_right.y - @top_left.y) * projection.cell_on_card()
  (width.round().to_int_clamped(), height.round().to_int_clamped())
}

pub fn Card.describe(self, projection: Projection) -> Text {
  (width, height) = @cut_size(projection)
  size = "{width} × {height} mm"
  if not @is_held {
    return "{size}, {@pieces.with_noun("piece on a wire", "pieces on wires")}"
  }

  if @pieces == 1 { return size }
  "{size}, {@pieces.with_commas()} pieces, {(@pieces - 1).with_noun("on a wire", "on wires")}"
}
