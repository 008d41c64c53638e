// Where a plan has got to once the lamp has been on for some ticks.
import ./plan { Plan, Step }
import ./units { Ticks }

pub data Progress { step: Int, ticks_left: Ticks }

// The ticks that the steps before this one take. Past the last step, that's the whole plan.
pub fn start_of(plan: Plan, step: Int) -> Ticks { plan.steps[..step].sum(it => Int(it.ticks)) }

// Returns none once the last step is over.
pub fn progress_at(plan: Plan, elapsed: Ticks) -> Progress? {
  for step in 0..plan.steps.size {
    end = start_of(plan, step + 1)
    if elapsed < end { return Progress { step, ticks_left: end - elapsed } }
  }

  none
}

// The plan's steps, each with just the ticks that it has had so far.
pub fn steps_at(plan: Plan, elapsed: Ticks) -> List<Step> {
  List.filled_by(plan.steps.size, position => {
    step = plan.steps[position]
    Step { ..step, ticks: (elapsed - start_of(plan, position)).clamp(0, step.ticks) }
  })
}
