import ./ladder { Ladder }

test "a miss of less than a tenth of a second still shows" {
  miss = Miss { level: -24, verdict: :too_dark, ticks: 3 }
  expect miss.describe(Timer { base: 10 }) == "−2 is too dark: it gets 0.3 s and needs 0.25 s."
}

test "each level that misses is listed once, lightest first, and says which way it's out" {
  painted: List<Level> = [24, 0, -12, 24, 12, 5, -12]
  plan = Plan(painted, Ladder { levels: [0, 12] }, Timer { base: 100, tick: :half })
  misses = misses_of(painted, plan, plan.verdicts(painted, 6))
  expect misses.map(miss => miss.describe(plan.timer)) == [
    "−1 is too dark: it gets 10.0 s and needs 5.0 s.",
    "+2 is too light: it gets 20.0 s and needs 40.0 s.",
  ]
}

test "a level that's exactly the tolerance from its rung misses only if rounding takes it further" {
  painted: List<Level> = [6, 12]
  ladder = Ladder { levels: [9] }

  // At +¾, 12 s is 20.18 s and goes up to 20.2, and 10 s is 16.82 s and goes down to 16.8.
  expect Plan(painted, ladder, Timer { base: 120 }).verdicts(painted, 3) == [:too_dark, :on_target]
  expect Plan(painted, ladder, Timer { base: 100 }).verdicts(painted, 3) == [:on_target, :too_light]
}
