// Where each area's level is written on the map. Everything here is measured in cells.
import ./areas { Area, areas_of }
import ./grid { Grid, Point, corners_of }
import ./painting { Painting }
import ./stops { Level }

pub const label_width = 7.2
pub const label_height = 3.8

// The map is smaller on paper and on a phone, so its labels are enlarged by this much there.
pub const enlargement = 1.6

type Scale = F64 where 1.0 <= it <= enlargement

const room_for_a_label = 2

// The space between an area and a label that's beside it.
const gap = 0.4

pub data Label { level: Level, center: Point, enlarged_center: Point }

// Neither end of the picture cuts something of this size, unless there's no room between them.
spec fn is_uncut(middle: F64, size: F64, length: Int) -> Bool {
  (least, most) = (size / 2.0, F64(length) - size / 2.0)
  least > most or least <= middle <= most
}

spec fn is_whole(center: Point, scale: Scale, grid: Grid) -> Bool {
  is_uncut(center.x, scale * label_width, grid.columns)
    and is_uncut(center.y, scale * label_height, grid.rows)
}

pub fn labels_of(painting: Painting) -> List<Label> {
  claim every label in result {
    is_whole(label.center, 1.0, painting.grid)
      and is_whole(label.enlarged_center, enlargement, painting.grid)
  }

  areas = areas_of(painting).filter(area => area.level != 0)
  (usual, enlarged) = (centers_for(areas, painting, 1.0), centers_for(areas, painting, enlargement))
  levels = areas.filter(area => has_label(area)).map(area => area.level)
  List.filled_by(levels.size, i => Label {
    level: levels[i],
    center: usual[i],
    enlarged_center: enlarged[i],
  })
}

fn has_label(area: Area) -> Bool { area.room >= room_for_a_label }

// A label starts at its area's heart. An area that it would mostly cover from there is small, and
// has its label beside it.
fn centers_for(areas: [Area], painting: Painting, scale: Scale) -> List<Point> {
  claim every center in result { is_whole(center, scale, painting.grid) }

  grid = painting.grid

  // A label that moves keeps off the small areas and the other labels, if it can.
  var is_small = List.filled(grid.cell_count(), false), is_taken = copy is_small
  for area in areas {
    cover = Cover(area.heart, scale, grid)
    if cover.hides(area, grid) {
      for cell in area.cells { (is_small[cell], is_taken[cell]) = (true, true) }
    } else if has_label(area) {
      for cell in cover.cells(grid) { is_taken[cell] = true }
    }
  }

  labeled = areas.filter(area => has_label(area))
  var covers = List<Cover>()
  for area in labeled {
    var cover = Cover(area.heart, scale, grid)
    if is_small[area.cells[0]] {
      cover = best_side(area, painting, scale, is_taken)
      for cell in cover.cells(grid) { is_taken[cell] = true }
    }

    covers.push(cover)
  }

  spread(edit covers, labeled, painting, scale, is_small)
  covers.map(cover => cover.center)
}

// Moves each label that overlaps another to a free place on its area, if it has one. A small area's
// label stays beside it.
fn spread(
  edit covers: List<Cover>,
  areas: [Area],
  painting: Painting,
  scale: Scale,
  is_small: [Bool],
) {
  proved require are_whole(covers, scale, painting.grid)
  claim are_whole(covers, scale, painting.grid)

  // One move can make room for another. Nothing moves onto a label, so each moves once at most.
  var is_settled = false
  while not is_settled {
    is_settled = true
    for i, area in areas {
      if is_small[area.cells[0]] or covers[i].is_clear_of(covers, i) { continue }
      covers[i] = free_place(area, painting, scale, covers, i, is_small) else continue
      is_settled = false
    }
  }
}

// The best place on an area for its label, which is `covers[own]`, where it overlaps no other.
fn free_place(
  area: Area,
  painting: Painting,
  scale: Scale,
  covers: [Cover],
  own: Int,
  is_small: [Bool],
) -> Cover? {
  claim if result is some(cover) { is_whole(cover.center, scale, painting.grid) }

  grid = painting.grid

  // The picture's edge can push a label's middle off its paint, which mustn't be the price of a
  // move.
  may_stray = not covers[own].is_on(area.level, painting)
  places = area.cells
    .map(cell => Cover(grid.center_of(cell), scale, grid))
    .filter(
      cover => (may_stray or cover.is_on(area.level, painting)) and cover.is_clear_of(covers, own)
    )

  places.min_by(cover => {
    cells = cover.cells(grid)
    others = cells.filter(cell => painting.levels[cell] != area.level)
    (
      cells.count(cell => is_small[cell]),
      others.sum(cell => cover.share_of(cell, grid)).round(),
      cover.center.distance_to(area.heart),
    )
  })
}

// The picture's edge can push a label back over its own area, which is the worst. One that's on
// other paint could be read as that paint's, so unpainted ground settles a tie.
fn best_side(area: Area, painting: Painting, scale: Scale, is_taken: [Bool]) -> Cover {
  grid = painting.grid
  (least, most) = corners_of(area.cells.map(cell => grid.center_of(cell)))
  middle = least.toward(most, 0.5)
  (across, down) = (0.5 + gap + scale * label_width / 2.0, 0.5 + gap + scale * label_height / 2.0)
  sides = [
    Point { ..middle, y: least.y - down },
    Point { ..middle, y: most.y + down },
    Point { ..middle, x: most.x + across },
    Point { ..middle, x: least.x - across },
  ]

  sides.map(center => Cover(center, scale, grid)).min_by(cover => {
    cells = cover.cells(grid)
    (
      area.cells.count(cell => cover.share_of(cell, grid) > 0.0),
      cells.count(cell => is_taken[cell]),
      cells.count(cell => painting.levels[cell] != 0),
    )
  }) else panic("an area has sides")
}

// The box that a label covers.
data Cover { center: Point, scale: Scale }

spec fn are_whole(covers: [Cover], scale: Scale, grid: Grid) -> Bool {
  every cover in covers { is_whole(cover.center, scale, grid) }
}

// It's as near to `place` as it can be without being cut by the picture's edge.
fn Cover.new(place: Point, scale: Scale, grid: Grid) -> Cover {
  claim is_whole(result.center, scale, grid)

  center = Point {
    x: inside(place.x, scale * label_width / 2.0, grid.columns),
    y: inside(place.y, scale * label_height / 2.0, grid.rows),
  }

  Cover { center, scale }
}

fn Cover.reach(self) -> (F64, F64) { (@scale * label_width / 2.0, @scale * label_height / 2.0) }

fn Cover.is_on(self, level: Level, painting: Painting) -> Bool {
  painting.levels[painting.grid.cell_at(@center)] == level
}

// Whether it overlaps none of `covers`, which are of its own size, apart from the one at `own`.
fn Cover.is_clear_of(self, covers: [Cover], own: Int) -> Bool {
  (across, down) = @reach()
  for i, other in covers {
    if i != own
        and (other.center.x - @center.x).abs() < 2.0 * across
        and (other.center.y - @center.y).abs() < 2.0 * down {
      return false
    }
  }

  true
}

// How much of the cell it covers, from 0 to 1.
fn Cover.share_of(self, cell: Int, grid: Grid) -> F64 {
  ((across, down), point) = (@reach(), grid.center_of(cell))
  (across + 0.5 - (point.x - @center.x).abs()).clamp(0.0, 1.0)
    * (down + 0.5 - (point.y - @center.y).abs()).clamp(0.0, 1.0)
}

fn Cover.hides(self, area: Area, grid: Grid) -> Bool {
  area.cells.sum(cell => @share_of(cell, grid)) > F64(area.cells.size) / 2.0
}

// The cells that it touches.
fn Cover.cells(self, grid: Grid) -> List<Int> {
  (across, down) = @reach()
  (left, right) = span(@center.x, across, grid.columns)
  (top, bottom) = span(@center.y, down, grid.rows)
  var cells = List<Int>()
  for row in top..bottom {
    for column in left..right { cells.push(row * grid.columns + column) }
  }

  cells
}

fn span(place: F64, reach: F64, length: Int) -> (Int, Int) {
  ((place - reach).to_int_clamped(0, length), (place + reach).ceil().to_int_clamped(0, length))
}

// On a picture that's thinner than the label, the middle is the best there is.
fn inside(place: F64, reach: F64, length: Int) -> F64 {
  if reach > F64(length) - reach { return F64(length) / 2.0 }
  if place > reach { min(place, F64(length) - reach) } else { reach }
}
