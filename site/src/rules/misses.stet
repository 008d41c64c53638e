// Which parts of a painting a plan gets wrong.
import ./plan { Plan }
import ./stops { Level, signed_text }
import ./time_text { exact_time_text, ticks_text }
import ./timer { Timer, Verdict }
import ./units { Ticks }

// Cells that are painted alike get the same exposure, so they hit or miss together.
pub data Miss { key level: Level, verdict: Verdict, ticks: Ticks }

spec fn is_listed(level: Level, misses: [Miss]) -> Bool {
  any miss in misses { miss.level == level }
}

spec fn is_true_of_a_cell(miss: Miss, painted: [Level], plan: Plan, verdicts: [Verdict]) -> Bool {
  miss.verdict is not :on_target and any cell, verdict in verdicts {
    verdict == miss.verdict
      and painted.get(cell) == some(miss.level)
      and plan.exposures.get(cell) == some(miss.ticks)
  }
}

pub fn misses_of(painted: [Level], plan: Plan, verdicts: [Verdict]) -> List<Miss> {
  require painted.size == verdicts.size and verdicts.size == plan.exposures.size
  claim result.is_empty() == every verdict in verdicts { verdict is :on_target }

  // Each level that misses is listed once, lightest first, with what one of its cells gets.
  claim every cell, verdict in verdicts {
    verdict is :on_target or is_listed(painted[cell], result)
  }

  claim every miss in result { is_true_of_a_cell(miss, painted, plan, verdicts) }
  claim every i in 1..result.size { result[i - 1].level < result[i].level }

  var misses = List<Miss>()
  for cell, verdict in verdicts {
    invariant every done in 0..cell {
      verdicts[done] is :on_target or is_listed(painted[done], misses)
    }

    invariant misses.all_distinct(miss => miss.level)

    if verdict is :on_target or misses.any(miss => miss.level == painted[cell]) { continue }
    misses.push(Miss { level: painted[cell], verdict, ticks: plan.exposures[cell] })
  }

  misses.sorted_by(miss => miss.level)
}

pub fn Miss.describe(self, timer: Timer) -> Text {
  fault = if @verdict is :too_dark { "dark" } else { "light" }
  wanted = exact_time_text(timer.ideal(@level))
  "{signed_text(@level)} is too {fault}: it gets {ticks_text(@ticks, timer.tick)} and needs {wanted}."
}
