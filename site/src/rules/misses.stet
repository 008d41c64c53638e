// Which parts of a painting a plan gets wrong, and what would put that right.
import ./fitting { CardCount, fit, most_cards }
import ./ladder { Ladder }
import ./painting { LevelUses }
import ./plan { Plan }
import ./settings { Settings }
import ./stops { Level, Tolerance, signed_text, unit_ratio }
import ./timer { Timer, Verdict }

// Cells that are painted alike get the same exposure, so they hit or miss together.
pub data Miss { key level: Level, verdict: Verdict, ticks: Int }

spec fn is_listed(level: Level, misses: [Miss]) -> Bool {
  any miss in misses { miss.level == level }
}

spec fn is_true_of_a_cell(miss: Miss, painted: [Level], plan: Plan, verdicts: [Verdict]) -> Bool {
  miss.verdict is not :on_target and any cell, verdict in verdicts {
    verdict == miss.verdict
      and painted.get(cell) == some(miss.level)
      and plan.exposures.get(cell) == some(miss.ticks)
  }
}

pub fn misses_of(painted: [Level], plan: Plan, verdicts: [Verdict]) -> List<Miss> {
  require painted.size == verdicts.size and verdicts.size == plan.exposures.size
  claim result.is_empty() == every verdict in verdicts { verdict is :on_target }

  // Each level that misses is listed once, lightest first, with what one of its cells gets.
  claim every cell, verdict in verdicts {
    verdict is :on_target or is_listed(painted[cell], result)
  }

  claim every miss in result { is_true_of_a_cell(miss, painted, plan, verdicts) }
  claim every i in 1..result.size { result[i - 1].level < result[i].level }

  var misses = List<Miss>()
  for cell, verdict in verdicts {
    invariant every done in 0..cell {
      verdicts[done] is :on_target or is_listed(painted[done], misses)
    }

    invariant every miss in misses { is_true_of_a_cell(miss, painted, plan, verdicts) }
    invariant misses.all_distinct(miss => miss.level)

    if verdict is :on_target or misses.any(miss => miss.level == painted[cell]) { continue }
    misses.push(Miss { level: painted[cell], verdict, ticks: plan.exposures[cell] })
  }

  misses.sorted_by(miss => miss.level)
}

// The page says "Every area is within…" when there are no misses.
pub proof fn all_clear_is_true(painted: [Level], plan: Plan, tolerance: Tolerance) {
  require painted.size == plan.exposures.size
  claim if plan.verdicts(painted, tolerance) returns verdicts
      and misses_of(painted, plan, verdicts) returns misses {
    misses.is_empty()
      == every cell, level in painted { plan.timer.hits(plan.exposures[cell], level, tolerance) }
  }
}

pub fn Miss.describe(self, timer: Timer) -> Text {
  fault = if @verdict is :too_dark { "dark" } else { "light" }
  seconds = F64(timer.ideal(@level)) / F64(unit_ratio) / 10.0

  // Under a second, a miss can be smaller than a tenth.
  wanted = seconds.to_fixed(if seconds < 1.0 { 2 } else { 1 })
  "{signed_text(@level)} is too {fault}: it gets {timer.time_text(@ticks)} and needs {wanted} s."
}

pub type Remedy = more_cards(CardCount) | longer_base_time | fewer_levels

pub fn remedy_for(wanted: LevelUses, settings: Settings) -> Remedy {
  levels = wanted.map(it => it.level)
  for cards in settings.cards + 1..=most_cards {
    if hits_all(levels, fit(wanted, cards, settings.tolerance), settings) {
      return :more_cards(cards)
    }
  }

  // If a card for every level wouldn't do, it's the timer's ticks that are too coarse.
  if hits_all(levels, Ladder { levels }, settings) { :fewer_levels } else { :longer_base_time }
}

fn hits_all(levels: [Level], ladder: Ladder, settings: Settings) -> Bool {
  verdicts = Plan(levels, ladder, settings.timer).verdicts(levels, settings.tolerance)
  verdicts.all(verdict => verdict is :on_target)
}
