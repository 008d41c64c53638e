const painted: List<Level> = [0, -12, 12, 8, 0]
const three_rungs = Ladder { levels: [-12, 0, 12] }

test "a dodge and a burn become a base exposure and two cards" {
  plan = Plan(painted, three_rungs, Timer { base: 100 })
  expect plan.steps.map(step => step.ticks) == [50, 50, 100]
  expect plan.steps[0].uncovered == [true, true, true, true, true]
  expect plan.steps[1].uncovered == [true, false, true, true, true]
  expect plan.steps[2].uncovered == [false, false, true, true, false]
  expect plan.exposures == [100, 50, 200, 200, 100]
}

test "a cell that shares another level's card misses a tight tolerance" {
  plan = Plan(painted, three_rungs, Timer { base: 100 })
  expect plan.verdicts(painted, 3) == [:on_target, :on_target, :on_target, :too_dark, :on_target]
  expect plan.verdicts(painted, 6).all(verdict => verdict is :on_target)
}

test "a step that's too short for the timer has no ticks, and its cells miss" {
  plan = Plan([0, 4], Ladder { levels: [0, 4] }, Timer { base: 10, tick: :second })
  expect plan.steps.map(step => step.ticks) == [1, 0]
  expect plan.verdicts([0, 4], 3) == [:on_target, :too_light]
}

test "any base time keeps the ratios to half a tick" (timer: Timer) {
  levels: List<Level> = [-24, -4, 0, 4, 6, 8, 36]
  plan = Plan(levels, Ladder { levels }, timer)
  for cell, level in levels {
    exact = F64(timer.base) * (F64(level) / 12.0).exp2() / F64(timer.tick.tenths)
    expect (F64(plan.exposures[cell]) - exact).abs() <= 0.5 + exact / 1_000_000.0
  }
}
