// The areas whose sums are right, but which are too narrow for the cards' soft edges. Throughout,
// `light` is each cell's soft light.
import ./areas { Area }
import ./fitting { most_cards }
import ./misses { Miss, misses_of }
import ./plan { Plan }
import ./stops { Level, Tolerance, darkest, lightest, ratio, signed_text }
import ./time_text { exact_time_text }
import ./timer { Timer, Verdict }
import ./units { ExactTime }

// Anything smaller is a speck.
const fewest_cells = 4

// Each card's part of the soft light is rounded down, which mustn't tip a tie. This makes up for
// that, and is a ten-millionth of a second.
const hair = ExactTime(most_cards)

// The spec functions write out their own numbers, so that a slip in a constant above can't change
// both the code and its claim. The 8 allows for each of eight cards' parts being rounded down.
spec fn is_within(light: Int, target: Level, timer: Timer, tolerance: Tolerance) -> Bool {
  timer.base * ratio(target - tolerance) - 8 <= light <= timer.base * ratio(target + tolerance)
}

// Its sum is on target, but none of its cells has soft light within the tolerance. With fewer than
// 4 cells, it's a speck and doesn't count.
pub spec fn is_too_narrow(
  area: Area,
  plan: Plan,
  light: [ExactTime],
  tolerance: Tolerance,
) -> Bool {
  area.cells.size >= 4 and every cell in area.cells {
    plan.exposures.get(cell) is some(ticks)
      and plan.timer.hits(ticks, area.level, tolerance)
      and light.get(cell) is some(soft)
      and not is_within(Int(soft), area.level, plan.timer, tolerance)
  }
}

pub fn is_found_too_narrow(
  area: Area,
  plan: Plan,
  light: [ExactTime],
  tolerance: Tolerance,
) -> Bool {
  claim result == is_too_narrow(area, plan, light, tolerance)

  if area.cells.size < fewest_cells { return false }
  (least, most) =
    (plan.timer.ideal(area.level - tolerance) - hair, plan.timer.ideal(area.level + tolerance))
  area.cells.all(
    cell => not (least <= light[cell] <= most)
      and plan.timer.judge(plan.exposures[cell], area.level, tolerance) is :on_target
  )
}

pub fn narrow_areas_of(
  areas: [Area],
  plan: Plan,
  light: [ExactTime],
  tolerance: Tolerance,
) -> List<Area> {
  claim identical(result, areas.filter(area => is_too_narrow(area, plan, light, tolerance)))

  areas.filter(area => is_found_too_narrow(area, plan, light, tolerance))
}

// `light` is that of the best cell in the level's worst area.
pub data NarrowLevel { key level: Level, light: ExactTime }

pub fn narrow_levels_of(narrow: [Area], light: [ExactTime], timer: Timer) -> List<NarrowLevel> {
  // Each level that has such an area is listed once, lightest first.
  claim every area in narrow {
    any it in result { it.level == area.level }
  }

  claim every it in result {
    any area in narrow { it.level == area.level }
  }

  claim every i in 1..result.size { result[i - 1].level < result[i].level }

  var levels = List<NarrowLevel>()
  for level in lightest..darkest + 1 {
    invariant every area in narrow {
      area.level >= level or any it in levels { it.level == area.level }
    }

    invariant every it in levels {
      it.level < level and any area in narrow { it.level == area.level }
    }

    target = timer.ideal(level)
    bests = narrow.filter(area => area.level == level).map(area => best_in(area, light, target))
    if bests.max_by(best => stops_between(best, target)) is some(worst) {
      levels.push(NarrowLevel { level, light: worst })
    }
  }

  levels
}

fn best_in(area: Area, light: [ExactTime], target: ExactTime) -> ExactTime {
  area.cells.map(cell => light[cell]).min_by(soft => stops_between(soft, target))
    else panic("an area has a cell")
}

fn stops_between(light: ExactTime, target: ExactTime) -> F64 {
  (F64(light) / F64(target)).log2().abs()
}

pub fn NarrowLevel.describe(self, timer: Timer) -> Text {
  (given, wanted) = (exact_time_text(@light), exact_time_text(timer.ideal(@level)))
  "{signed_text(@level)} is too narrow: it gets {given} and needs {wanted}."
}

// Whether the page says "Every area is within…".
pub fn is_all_clear(misses: [Miss], narrow: [NarrowLevel]) -> Bool {
  misses.is_empty() and narrow.is_empty()
}

pub proof fn all_clear_is_true(
  painted: [Level],
  areas: [Area],
  plan: Plan,
  light: [ExactTime],
  tolerance: Tolerance,
) {
  require painted.size == plan.exposures.size
  claim if plan.verdicts(painted, tolerance) returns verdicts
      and misses_of(painted, plan, verdicts) returns misses
      and narrow_areas_of(areas, plan, light, tolerance) returns narrow
      and narrow_levels_of(narrow, light, plan.timer) returns levels {
    is_all_clear(misses, levels)
      == ((every cell, level in painted { plan.timer.hits(plan.exposures[cell], level, tolerance) })
        and (every area in areas { not is_too_narrow(area, plan, light, tolerance) }))
  }
}

pub fn hatched_cells(verdicts: [Verdict], narrow: [Area]) -> List<Bool> {
  var cells = verdicts.map(verdict => verdict is not :on_target)
  for area in narrow {
    for cell in area.cells { cells[cell] = true }
  }

  cells
}
