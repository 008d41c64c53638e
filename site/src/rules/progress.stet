// Where a plan has got to once the lamp has been on for some ticks.
import ./plan { Plan }

pub data Progress { step: Int, ticks_left: Int }

// The ticks that the steps before this one take. Past the last step, that's the whole plan.
pub fn start_of(plan: Plan, step: Int) -> Int { plan.steps[..step].sum(it => Int(it.ticks)) }

// Returns none once the last step is over.
pub fn progress_at(plan: Plan, elapsed: Int) -> Progress? {
  for step in 0..plan.steps.size {
    end = start_of(plan, step + 1)
    if elapsed < end { return Progress { step, ticks_left: end - elapsed } }
  }

  none
}

// A cell is lit from the start until it's covered, and is never uncovered again.
pub fn exposures_at(plan: Plan, elapsed: Size) -> List<Size> {
  plan.exposures.map(ticks => min(ticks, elapsed))
}
