// Where each area's level is written on the map. Everything here is measured in cells.
import ./areas { Area, areas_of }
import ./grid { Grid, Point, corners_of }
import ./painting { Painting }
import ./stops { Level }

pub const label_width = 7.2
pub const label_height = 3.8

// The map is smaller on paper and on a phone, so its labels are enlarged by this much there.
pub const enlargement = 1.6

type Scale = F64 where 1.0 <= it <= enlargement

const room_for_a_label = 2

// The space between an area and a label that's beside it.
const gap = 0.4

pub data Label { level: Level, center: Point, enlarged_center: Point }

// Neither end of the picture cuts something of this size, unless there's no room between them.
spec fn is_uncut(middle: F64, size: F64, length: Int) -> Bool {
  (least, most) = (size / 2.0, F64(length) - size / 2.0)
  least > most or least <= middle <= most
}

spec fn is_whole(center: Point, scale: Scale, grid: Grid) -> Bool {
  is_uncut(center.x, scale * label_width, grid.columns)
    and is_uncut(center.y, scale * label_height, grid.rows)
}

pub fn labels_of(painting: Painting) -> List<Label> {
  claim every label in result {
    is_whole(label.center, 1.0, painting.grid)
      and is_whole(label.enlarged_center, enlargement, painting.grid)
  }

  var labeled = List<Area>(), unlabeled = List<Area>()
  for area in take areas_of(painting) {
    if area.level == 0 { continue }
    if area.room >= room_for_a_label { labeled.push(area) } else { unlabeled.push(area) }
  }

  usual = centers_for(labeled, unlabeled, painting, 1.0)
  enlarged = centers_for(labeled, unlabeled, painting, enlargement)
  List.filled_by(labeled.size, i => Label {
    level: labeled[i].level,
    center: usual[i],
    enlarged_center: enlarged[i],
  })
}

fn centers_for(
  labeled: [Area],
  unlabeled: [Area],
  painting: Painting,
  scale: Scale,
) -> List<Point> {
  claim result.size == labeled.size
  claim every center in result { is_whole(center, scale, painting.grid) }

  var layout = Layout(labeled, unlabeled, painting, scale)
  layout.move_beside_small_areas()
  layout.spread()
  layout.placings.map(it => it.center)
}

// An area, and where its label is so far.
data Placing { area: read Area, is_small: Bool, center: Point }

// A label starts at its area's heart, and an area that it would mostly cover from there is small.
fn Placing.new(area: Area, scale: Scale, grid: Grid) -> Placing {
  cover = Cover(area.heart, scale, grid)
  Placing { area, is_small: cover.hides(area, grid), center: cover.center }
}

fn Placing.mark_if_small(self, edit cells: List<Bool>) {
  if not @is_small { return }
  for cell in @area.cells { cells[cell] = true }
}

// The labels at one size, while they're being placed. `is_in_small_area` has an item for each cell.
type Layout {
  painting: read Painting,
  scale: Scale,
  placings: List<Placing>,
  is_in_small_area: List<Bool>,
}
  claim every it in @placings { is_whole(it.center, @scale, @painting.grid) }

// Labels keep off a small area even if it's too thin to have one of its own.
fn Layout.new(labeled: [Area], unlabeled: [Area], painting: Painting, scale: Scale) -> Layout {
  grid = painting.grid
  placings = labeled.map(area => Placing(area, scale, grid))
  var is_in_small_area = List.filled(grid.cell_count(), false)
  for placing in placings { placing.mark_if_small(edit is_in_small_area) }
  for area in unlabeled {
    Placing(area, scale, grid).mark_if_small(edit is_in_small_area)
  }

  Layout { painting, scale, placings, is_in_small_area }
}

fn Layout.cover_of(self, own: Int) -> Cover {
  Cover { center: @placings[own].center, scale: @scale }
}

// A label that moves keeps off the small areas and the other labels, if it can.
fn Layout.move_beside_small_areas(edit self) {
  var is_taken = copy @is_in_small_area
  for i, placing in @placings {
    if not placing.is_small { @cover_of(i).mark(edit is_taken, @painting.grid) }
  }

  for i in 0..@placings.size {
    if not @placings[i].is_small { continue }
    @placings[i].center = @best_side(@placings[i].area, is_taken).center
    @cover_of(i).mark(edit is_taken, @painting.grid)
  }
}

// The picture's edge can push a label back over its own area, which is the worst. One that's on
// other paint could be read as that paint's, so unpainted ground settles a tie.
fn Layout.best_side(self, area: Area, is_taken: [Bool]) -> Cover {
  grid = @painting.grid
  (least, most) = corners_of(area.cells.map(cell => grid.center_of(cell)))
  middle = least.toward(most, 0.5)
  (across, down) = half_size(@scale)
  clearance = 0.5 + gap
  sides = [
    Point { ..middle, y: least.y - (clearance + down) },
    Point { ..middle, y: most.y + (clearance + down) },
    Point { ..middle, x: most.x + (clearance + across) },
    Point { ..middle, x: least.x - (clearance + across) },
  ]

  sides.map(center => Cover(center, @scale, grid)).min_by(cover => {
    cells = cover.cells(grid)
    (
      area.cells.count(cell => cover.share_of(cell, grid) > 0.0),
      cells.count(cell => is_taken[cell]),
      cells.count(cell => @painting.levels[cell] != 0),
    )
  }) else panic("an area has sides")
}

// Moves each label that overlaps another to a free place on its area, if it has one. A small area's
// label stays beside it.
fn Layout.spread(edit self) {
  // One move can make room for another. Nothing moves onto a label, so each moves once at most.
  var is_settled = false
  while not is_settled {
    is_settled = true
    for i in 0..@placings.size {
      if @placings[i].is_small or @is_free(@placings[i].center, i) { continue }
      @placings[i].center = @free_place(i)?.center else continue
      is_settled = false
    }
  }
}

// The best place on its area for the label at `own`, where it overlaps no other.
fn Layout.free_place(self, own: Int) -> Cover? {
  claim if result is some(cover) { is_whole(cover.center, @scale, @painting.grid) }

  (grid, area) = (@painting.grid, @placings[own].area)

  // The picture's edge can push a label's middle off its paint, which mustn't be the price of a
  // move.
  may_stray = not @cover_of(own).is_on(area.level, @painting)
  places = area.cells
    .map(cell => Cover(grid.center_of(cell), @scale, grid))
    .filter(
      cover => (may_stray or cover.is_on(area.level, @painting)) and @is_free(cover.center, own)
    )

  places.min_by(cover => {
    cells = cover.cells(grid)
    others = cells.filter(cell => @painting.levels[cell] != area.level)
    (
      cells.count(cell => @is_in_small_area[cell]),
      others.sum(cell => cover.share_of(cell, grid)).round(),
      cover.center.distance_to(area.heart),
    )
  })
}

// Whether the label at `own` would overlap no other, if it had this center.
fn Layout.is_free(self, center: Point, own: Int) -> Bool {
  (across, down) = half_size(@scale)
  (x, y) = (center.x, center.y)
  for i, other in @placings {
    if (other.center.x - x).abs() < 2.0 * across
        and (other.center.y - y).abs() < 2.0 * down
        and i != own {
      return false
    }
  }

  true
}

// How far a label reaches from its center, across and down.
fn half_size(scale: Scale) -> (F64, F64) { (scale * label_width / 2.0, scale * label_height / 2.0) }

// The box that a label covers.
data Cover { center: Point, scale: Scale }

// It's as near to `place` as it can be without being cut by the picture's edge.
fn Cover.new(place: Point, scale: Scale, grid: Grid) -> Cover {
  claim is_whole(result.center, scale, grid)

  (across, down) = half_size(scale)
  center = Point { x: inside(place.x, across, grid.columns), y: inside(place.y, down, grid.rows) }
  Cover { center, scale }
}

fn Cover.is_on(self, level: Level, painting: Painting) -> Bool {
  painting.levels[painting.grid.cell_at(@center)] == level
}

// How much of the cell it covers, from 0 to 1.
fn Cover.share_of(self, cell: Int, grid: Grid) -> F64 {
  ((across, down), point) = (half_size(@scale), grid.center_of(cell))
  (across + 0.5 - (point.x - @center.x).abs()).clamp(0.0, 1.0)
    * (down + 0.5 - (point.y - @center.y).abs()).clamp(0.0, 1.0)
}

fn Cover.hides(self, area: Area, grid: Grid) -> Bool {
  area.cells.sum(cell => @share_of(cell, grid)) > F64(area.cells.size) / 2.0
}

// The cells that it touches.
fn Cover.cells(self, grid: Grid) -> List<Int> {
  (across, down) = half_size(@scale)
  (left, right) = span(@center.x, across, grid.columns)
  (top, bottom) = span(@center.y, down, grid.rows)
  var cells = List<Int>()
  for row in top..bottom {
    for column in left..right { cells.push(row * grid.columns + column) }
  }

  cells
}

fn Cover.mark(self, edit is_taken: List<Bool>, grid: Grid) {
  for cell in @cells(grid) { is_taken[cell] = true }
}

fn span(place: F64, reach: F64, length: Int) -> (Int, Int) {
  ((place - reach).to_int_clamped(0, length), (place + reach).ceil().to_int_clamped(0, length))
}

// On a picture that's thinner than the label, the middle is the best there is.
fn inside(place: F64, reach: F64, length: Int) -> F64 {
  if reach > F64(length) - reach { return F64(length) / 2.0 }
  if place > reach { min(place, F64(length) - reach) } else { reach }
}
