// The shapes to cut, one for each step after the base exposure.
import ./enlarger { Projection }
import ./grid { Grid, Point, corners_of }
import ./outline { Outline }
import ./plan { Plan, Step }

pub const least_margin = 6

// A card's shape, measured in cells. If any piece reaches the picture's edge, one such piece is
// held by hand. Every other piece is on a wire.
pub data Cutout {
  margin: Int,
  path: Text,
  top_left: Point,
  bottom_right: Point,
  pieces: Int,
  is_held: Bool,
}

// `step` is a position in the plan's steps.
pub data Card { key step: Int, cutout: Cutout, projection: Projection }

// How many cells a card runs past the picture, so that its soft edge leaks no light back in.
pub fn margin_for(projection: Projection) -> Int {
  max(least_margin, projection.blur_radius().ceil().to_int_clamped() + 2)
}

// The card is traced around just the cells that the step covers.
spec fn is_cut_for(cutout: Cutout, step: Step, grid: Grid, margin: Int) -> Bool {
  covered = step.uncovered.map(is_lit => not is_lit)
  if Outline(grid, covered, margin) returns outline and outline.path() returns path {
    cutout.path == path
  }
}

// `margins` has one for each step. Tracing is slow, and is given no heights so that it needn't be
// done again for a new height that leaves the margins as they were.
pub fn cutouts_of(plan: Plan, grid: Grid, margins: [Int]) -> List<Cutout> {
  claim result.size == plan.steps.size - 1
  claim every i, cutout in result { is_cut_for(cutout, plan.steps[i + 1], grid, margins[i + 1]) }

  var cutouts = List<Cutout>()
  for step in 1..plan.steps.size {
    margin = margins[step]
    outline = Outline(grid, plan.steps[step].uncovered.map(it => not it), margin)
    (top_left, bottom_right) = corners_of(outline.loops.flat_map(points => points))
    pieces = outline.loops.count(points => is_piece(points))
    is_held = not (is_within(top_left, grid) and is_within(bottom_right, grid))
    cutouts.push(Cutout { margin, path: outline.path(), top_left, bottom_right, pieces, is_held })
  }

  cutouts
}

// `projections` has one for each step, so the first is the base exposure's, which has no card.
pub fn cards_of(cutouts: [Cutout], projections: [Projection]) -> List<Card> {
  claim result.size == cutouts.size
  claim every i, card in result {
    card.step == i + 1
      and identical(card.cutout, cutouts[i])
      and card.projection == projections[i + 1]
  }

  List.filled_by(cutouts.size, i => Card {
    step: i + 1,
    cutout: cutouts[i],
    projection: projections[i + 1],
  })
}

// A piece is traced clockwise, which gives it a positive area, and a hole is traced the other way.
fn is_piece(points: [Point]) -> Bool {
  var area = 0.0
  for i, from in points {
    to = points[(i + 1) % points.size]
    area += from.x * to.y - to.x * from.y
  }

  area > 0.0
}

fn is_within(point: Point, grid: Grid) -> Bool {
  0.0 < point.x < F64(grid.columns) and 0.0 < point.y < F64(grid.rows)
}

// Its width and height once it's cut, in whole millimeters.
pub fn Card.cut_size(self) -> (Int, Int) {
  width = (@cutout.bottom_right.x - @cutout.top_left.x) * @projection.cell_on_card()
  height = (@cutout.bottom_right.y - @cutout.top_left.y) * @projection.cell_on_card()
  (width.round().to_int_clamped(), height.round().to_int_clamped())
}

pub fn Card.describe(self) -> Text {
  (width, height) = @cut_size()
  (size, pieces) = ("{width} × {height} mm", @cutout.pieces)
  if not @cutout.is_held {
    return "{size}, {pieces.with_noun("piece on a wire", "pieces on wires")}"
  }

  if pieces == 1 { return size }
  "{size}, {pieces.with_commas()} pieces, {(pieces - 1).with_noun("on a wire", "on wires")}"
}
