import random
import ./areas { areas_of }
import ./enlarger { Enlarger, Projection }
import ./fitting { fit }
import ./grid { Grid }
import ./heights { CardHeight }
import ./ladder { Ladder }
import ./painting { Painting }
import ./shadows { Shadow, shadows_of, soft_light, soft_seconds }
import ./stops { unit_ratio }
import ./timer { Tick }

// A few blocks of paint on a small picture, with settings to print them by.
pub data Trial {
  painting: Painting,
  plan: Plan,
  tolerance: Tolerance,
  projections: List<Projection>,
}

pub fn trial_for(seed: u32) -> Trial {
  var rng = random.new(seed)
  grid = Grid { columns: 6 + rng.below(9), rows: 1 + rng.below(9) }
  var painting = Painting.blank(grid)
  for _ in 0..=rng.below(10) {
    (left, top) = (rng.below(grid.columns), rng.below(grid.rows))
    (right, bottom) = (left + rng.below(6), top + rng.below(6))
    block = List.filled_by(
      grid.cell_count(),
      cell => left <= cell % grid.columns <= right and top <= cell / grid.columns <= bottom,
    )
    painting = painting.painted(block, lightest + 3 * rng.below(21))
  }

  tolerance = 1 + rng.below(6)
  timer = Timer { base: 10 + rng.below(200), tick: Tick.all[rng.below(3)] }
  plan = Plan(painting.levels, fit(painting.level_uses(), 1 + rng.below(8), tolerance), timer)
  var heights: List<CardHeight> = [0]
  for _ in 1..plan.steps.size { heights.push(5 * rng.below(13)) }
  Trial { painting, plan, tolerance, projections: Enlarger {}.projections_from(heights) }
}

// Names each cell's area for its first cell, by spreading the least name until nothing changes.
fn names_by_hand(painting: Painting) -> List<Int> {
  columns = painting.grid.columns
  var names = List.filled_by(painting.levels.size, cell => cell), before = List<Int>()
  while names != before {
    before = names
    for a in 0..names.size {
      for b in [if (a + 1) % columns == 0 { a } else { a + 1 }, a + columns] {
        if painting.levels.get(b) != painting.levels[a] { continue }
        names[a] = min(names[a], names[b])
        names[b] = names[a]
      }
    }
  }

  names
}

test "the narrow areas and their lines are those that a plain reading of the rules gives" (
  seed: u32,
) {
  Trial { painting, plan, tolerance, projections } = trial_for(seed)
  (grid, timer) = (painting.grid, plan.timer)
  light = soft_light(plan.steps, shadows_of(plan, grid, projections), timer)
  narrow = narrow_areas_of(areas_of(painting), plan, light, tolerance)
  verdicts = plan.verdicts(painting.levels, tolerance)
  hatched = hatched_cells(verdicts, narrow)

  // For each level, how many stops out its worst area is.
  var worst = Map<Level, F64>()
  stops_out = F64(tolerance) / 12.0
  names = names_by_hand(painting)
  for first in Set.of(names) {
    level = painting.levels[first]
    cells = List.filled_by(names.size, cell => cell).filter(cell => names[cell] == first)
    best = cells
        .map(cell => stops_from(soft_seconds(cell, plan, grid, projections), level, timer))
        .min()
      else panic("an area has a cell")

    // The ratios are only kept to a millionth, so that near the tolerance either verdict is right.
    is_out = if best.is_near(stops_out, 0.000002) { hatched[first] } else { best > stops_out }
    is_miss = verdicts[first] is not :on_target
    is_narrow = not is_miss and cells.size >= 4 and is_out
    expect cells.all(cell => hatched[cell] == (is_miss or is_narrow))
    if is_narrow { worst[level] = max(best, worst.get(level) else 0.0) }
  }

  lines = narrow_levels_of(narrow, light, timer)
  expect lines.map(line => line.level) == worst.keys().sorted()
  for line in lines {
    expect stops_from(F64(line.light) / 80_000_000.0, line.level, timer)
      .is_near(worst[line.level], 0.00001)
  }
}

fn stops_from(seconds: F64, level: Level, timer: Timer) -> F64 {
  ((seconds * 10.0 / F64(timer.base)).log2() - F64(level) / 12.0).abs()
}

fn row_of(levels: List<Level>) -> Painting {
  Painting { grid: Grid { columns: levels.size, rows: 1 }, levels }
}

// What's said of a painting's areas, if its cells have this much soft light, in tenths.
fn lines_for(painting: Painting, tenths: [Int], timer: Timer) -> List<Text> {
  plan = Plan(painting.levels, fit(painting.level_uses(), 8, 3), timer)
  light = tenths.map(it => ExactTime(it * unit_ratio))
  narrow_levels_of(narrow_areas_of(areas_of(painting), plan, light, 3), light, timer)
    .map(it => it.describe(timer))
}

test "the best cell and the worst area are measured in stops, and not in seconds" {
  // 8.0 s is nearer to 12.0 s than 17.0 s is, but not in stops.
  expect lines_for(row_of([0, 0, 0, 0]), [80, 170, 200, 60], Timer {})
    == ["0 is too narrow: it gets 17.0 s and needs 12.0 s."]
  expect lines_for(
    row_of([0, 0, 0, 0, 6, 0, 0, 0, 0]),
    [170, 170, 170, 170, 170, 80, 80, 80, 80],
    Timer {},
  ) == ["0 is too narrow: it gets 8.0 s and needs 12.0 s."]
}

test "three cells are a speck, and times under a second are given to a hundredth" {
  expect lines_for(row_of([-12, -12, -12]), [7; 3], Timer { base: 10 }) == []
  expect lines_for(row_of([-12, -12, -12, -12]), [7; 4], Timer { base: 10 })
    == ["−1 is too narrow: it gets 0.70 s and needs 0.50 s."]
}

test "soft light that's exactly at the tolerance is within it, though it comes in thirds" {
  // That's 2 s, a third of 2 s and two thirds of 2 s, which is a stop short of 8 s.
  timer = Timer { base: 80 }
  plan = Plan([0; 4], Ladder { levels: [-24, -12, -5, 0] }, timer)
  expect plan.steps.map(step => step.ticks) == [20, 20, 20, 20]
  shadows = [3, 1, 2, 0].map(seen => Shadow { seen: List.filled(4, seen), whole: 3 })
  light = soft_light(plan.steps, shadows, timer)
  areas = areas_of(row_of([0, 0, 0, 0]))
  expect narrow_areas_of(areas, plan, light, 12) == []
    and narrow_areas_of(areas, plan, light, 11) == areas
}
