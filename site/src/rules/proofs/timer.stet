// The lemmas about rounding to ticks, which the proofs of plans, fitting and remedies use.
part of timer

pub proof fn darker_is_never_shorter(timer: Timer, lighter: Level, darker: Level) {
  claim if lighter <= darker { timer.ticks_for(lighter) <= timer.ticks_for(darker) }

  stops.more_stops_give_more_light(lighter, darker)
}

// With such a timer, only a gap of exactly the tolerance can go either way.
pub proof fn fine_timer_decides_only_ties(
  timer: Timer,
  printed: Level,
  target: Level,
  tolerance: Tolerance,
) {
  require timer.is_fine()

  spec gap = (printed - target).abs()
  claim if gap != tolerance {
    timer.hits(timer.ticks_for(printed), target, tolerance) == (gap < tolerance)
  }

  rounds_within_a_twelfth(timer, printed)
  ideal_rises(timer, target - tolerance, printed - 1)
  ideal_rises(timer, printed + 1, target + tolerance)
  ideal_rises(timer, printed + 1, target - tolerance)
  ideal_rises(timer, target + tolerance, printed - 1)
}

proof fn ideal_rises(timer: Timer, lower: Change, higher: Change) {
  claim if lower <= higher { timer.base * ratio(lower) <= timer.base * ratio(higher) }
}

proof fn rounds_within_a_twelfth(timer: Timer, level: Level) {
  require timer.is_fine()
  claim timer.base * ratio(level - 1)
    < timer.length(timer.ticks_for(level))
    < timer.base * ratio(level + 1)

  prove 2 * ample_ticks * (ratio(level) - ratio(level - 1)) > unit_ratio
  prove 2 * ample_ticks * (ratio(level + 1) - ratio(level)) > unit_ratio
}
