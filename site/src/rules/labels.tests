import random
import ./grid { Side }
import ./sample { sample_painting }
import ./tools { brushed }

const wide = Grid { columns: 120, rows: 80 }

fn Painting.dabbed(self, x: F64, y: F64, size: Int, level: Level) -> Painting {
  @painted(brushed(@grid, [Point { x, y }], F64(size) / 2.0), level)
}

// Whether a label with this center lies over any part of the cell.
fn touches(center: Point, scale: F64, grid: Grid, cell: Int) -> Bool {
  (left, top) = (F64(cell % grid.columns), F64(cell / grid.columns))
  left < center.x + 3.6 * scale
    and center.x - 3.6 * scale < left + 1.0
    and top < center.y + 1.9 * scale
    and center.y - 1.9 * scale < top + 1.0
}

fn sizes_of(label: Label) -> [(Point, F64); 2] {
  [(label.center, 1.0), (label.enlarged_center, 1.6)]
}

fn covers_level(center: Point, scale: F64, painting: Painting, level: Level) -> Bool {
  for cell, painted in painting.levels {
    if painted == level and touches(center, scale, painting.grid, cell) { return true }
  }

  false
}

test "a small dab's label is close beside it and inside the picture, wherever the dab is" {
  for grid in [
    Grid { columns: 30, rows: 20 },
    Grid { columns: 40, rows: 7 },
    Grid { columns: 12, rows: 30 },
  ] {
    for cell in 0..grid.cell_count() {
      dab = grid.center_of(cell)
      painting = Painting.blank(grid).dabbed(dab.x, dab.y, 4 + cell % 3, -12)
      for label in labels_of(painting) {
        for (center, scale) in sizes_of(label) {
          expect not covers_level(center, scale, painting, -12)
          expect center.distance_to(dab) < 4.0 + 3.6 * scale + 2.0
          expect 3.6 * scale <= center.x <= F64(grid.columns) - 3.6 * scale
          expect 1.9 * scale <= center.y <= F64(grid.rows) - 1.9 * scale
        }
      }
    }
  }
}

test "a label only leaves its area at a size that would mostly cover it" {
  heart = Point { x: 60.5, y: 40.5 }
  [large, middling] = [20, 11].map(
    size => labels_of(Painting.blank(wide).dabbed(60.5, 40.5, size, 12))[0]
  ) else panic("there are two")
  expect large.center == heart and large.enlarged_center == heart
  expect middling.center == heart and middling.enlarged_center != heart
}

test "the labels of a group of faces keep off all of the faces, and off each other" {
  var painting = Painting.blank(wide)
  for (x, y) in [
    (40.0, 30.0), (47.0, 31.0), (54.0, 30.0), (90.0, 30.0), (90.0, 36.0), (90.0, 42.0),
  ] {
    painting = painting.dabbed(x, y, 4, -12)
  }

  labels = labels_of(painting)
  expect labels.size == 6
  for i, label in labels {
    for size, (center, scale) in sizes_of(label) {
      expect not covers_level(center, scale, painting, -12)
      for earlier in labels[..i] {
        other = sizes_of(earlier)[size].0
        expect (center.x - other.x).abs() >= 7.2 * scale
          or (center.y - other.y).abs() >= 3.8 * scale
      }
    }
  }
}

test "a label that moves takes unpainted ground, where it can't be read as another area's" {
  painting = Painting.blank(wide).dabbed(60.0, 20.0, 36, 12).dabbed(60.0, 40.0, 4, -12)
  label = labels_of(painting)[1]
  expect label.level == -12 and label.center.y > 42.0 and label.enlarged_center.y > 42.0
}

test "on a picture of any shape, a label's center is on the picture" (
  columns: Side,
  rows: Side,
  cell: u16,
) {
  grid = Grid { columns, rows }
  dab = grid.center_of(Int(cell) % grid.cell_count())
  for label in labels_of(Painting.blank(grid).dabbed(dab.x, dab.y, 4, -12)) {
    for (center, _) in sizes_of(label) {
      expect 0.0 < center.x < F64(columns) and 0.0 < center.y < F64(rows)
    }
  }
}

test "a band's label moves no further than it has to" {
  var painting = Painting.blank(wide)
  for (x, level) in [(40.0, 4), (46.0, 8), (52.0, 12), (58.0, 18)] {
    band = brushed(wide, [Point { x, y: 1.0 }, Point { x, y: 79.0 }], 10.0)
    painting = painting.painted(band, level)
  }

  for label in labels_of(painting) {
    for (center, scale) in sizes_of(label) { expect (center.y - 39.5).abs() < 3.8 * scale + 1.0 }
  }
}

test "the sample's labels are at their areas' hearts, at both sizes" {
  labels = labels_of(sample_painting())
  expect labels.map(it => (it.level, it.center.x, it.center.y))
    == [(18, 16.5, 10.5), (8, 61.5, 18.5), (-8, 82.5, 53.5), (-4, 21.5, 50.5), (8, 11.5, 73.5)]
  expect labels.all(it => it.enlarged_center == it.center)
}

// Bands that run down or across the picture and often lie close together, with a few faces.
fn banded(seed: u32) -> Painting {
  var rng = random.new(seed)
  grid = Grid { columns: 24 + rng.below(30), rows: 14 + rng.below(30) }
  var painting = Painting.blank(grid)
  for _ in 0..2 + rng.below(7) {
    from = grid.center_of(rng.below(grid.cell_count()))
    other = grid.center_of(rng.below(grid.cell_count()))
    to = [Point { ..from, y: other.y }, Point { ..from, x: other.x }, other, from][rng.below(4)]
    radius = 1.5 + F64(rng.below(12)) / 2.0
    painting = painting.painted(brushed(grid, [from, to], radius), 6 * (rng.below(7) - 2))
  }

  painting
}

fn is_free(center: Point, scale: F64, others: [Point]) -> Bool {
  others.all(it => (it.x - center.x).abs() >= 7.2 * scale or (it.y - center.y).abs() >= 3.8 * scale)
}

// Whether a label would cover more than half of the area, from as near to its heart as it fits.
fn is_small(area: Area, scale: F64, grid: Grid) -> Bool {
  (across, down) = (3.6 * scale, 1.9 * scale)
  x = area.heart.x.clamp(across, F64(grid.columns) - across)
  y = area.heart.y.clamp(down, F64(grid.rows) - down)
  covered = area.cells.sum(cell => {
    (left, top) = (F64(cell % grid.columns), F64(cell / grid.columns))
    max(0.0, min(left + 1.0, x + across) - max(left, x - across))
      * max(0.0, min(top + 1.0, y + down) - max(top, y - down))
  })

  // Within rounding of a half, either answer is right.
  covered > F64(area.cells.size) / 2.0 - 1e-9
}

test "no label is dropped, and a large area's overlaps another only if it has no free place" (
  seed: u32,
) {
  painting = banded(seed)
  (grid, labels) = (painting.grid, labels_of(painting))
  areas = areas_of(painting).filter(area => area.level != 0 and area.room >= 2)
  expect labels.map(it => it.level) == areas.map(it => it.level)
  for size, scale in [1.0, 1.6] {
    (across, down) = (3.6 * scale, 1.9 * scale)
    centers = labels.map(label => sizes_of(label)[size].0)
    for i, area in areas {
      if is_small(area, scale, grid) { continue }
      expect area.cells.any(cell => touches(centers[i], scale, grid, cell))
      others = centers[..i].list() + centers[i + 1..].list()
      if is_free(centers[i], scale, others) { continue }
      for place in area.cells.map(cell => grid.center_of(cell)) {
        fits = across <= place.x <= F64(grid.columns) - across
          and down <= place.y <= F64(grid.rows) - down
        expect not (fits and is_free(place, scale, others))
      }
    }
  }
}
