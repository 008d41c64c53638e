// Which parts of a painting a plan gets wrong, and what would put that right.
import ./fitting { CardCount, finds_room, fit, has_room, is_allowed, most_cards }
import ./ladder { Ladder }
import ./painting { LevelUses, Painting }
import ./plan { Plan }
import ./settings { Settings }
import ./stops { Level, Tolerance, signed_text }
import ./timer { Timer, Verdict, fine_timer_decides_only_ties, seconds_text }

// Cells that are painted alike get the same exposure, so they hit or miss together.
pub data Miss { key level: Level, verdict: Verdict, ticks: Int }

spec fn is_listed(level: Level, misses: [Miss]) -> Bool {
  any miss in misses { miss.level == level }
}

spec fn is_true_of_a_cell(miss: Miss, painted: [Level], plan: Plan, verdicts: [Verdict]) -> Bool {
  miss.verdict is not :on_target and any cell, verdict in verdicts {
    verdict == miss.verdict
      and painted.get(cell) == some(miss.level)
      and plan.exposures.get(cell) == some(miss.ticks)
  }
}

pub fn misses_of(painted: [Level], plan: Plan, verdicts: [Verdict]) -> List<Miss> {
  require painted.size == verdicts.size and verdicts.size == plan.exposures.size
  claim result.is_empty() == every verdict in verdicts { verdict is :on_target }

  // Each level that misses is listed once, lightest first, with what one of its cells gets.
  claim every cell, verdict in verdicts {
    verdict is :on_target or is_listed(painted[cell], result)
  }

  claim every miss in result { is_true_of_a_cell(miss, painted, plan, verdicts) }
  claim every i in 1..result.size { result[i - 1].level < result[i].level }

  var misses = List<Miss>()
  for cell, verdict in verdicts {
    invariant every done in 0..cell {
      verdicts[done] is :on_target or is_listed(painted[done], misses)
    }

    invariant misses.all_distinct(miss => miss.level)

    if verdict is :on_target or misses.any(miss => miss.level == painted[cell]) { continue }
    misses.push(Miss { level: painted[cell], verdict, ticks: plan.exposures[cell] })
  }

  misses.sorted_by(miss => miss.level)
}

// There are no misses just when every sum is on target.
pub proof fn no_misses_is_true(painted: [Level], plan: Plan, tolerance: Tolerance) {
  require painted.size == plan.exposures.size
  claim if plan.verdicts(painted, tolerance) returns verdicts
      and misses_of(painted, plan, verdicts) returns misses {
    misses.is_empty()
      == every cell, level in painted { plan.timer.hits(plan.exposures[cell], level, tolerance) }
  }
}

pub fn Miss.describe(self, timer: Timer) -> Text {
  fault = if @verdict is :too_dark { "dark" } else { "light" }
  wanted = seconds_text(timer.ideal(@level))
  "{signed_text(@level)} is too {fault}: it gets {timer.time_text(@ticks)} and needs {wanted}."
}

pub type Remedy = more_cards(CardCount) | longer_base_time | fewer_levels

// Whether a level is on target when it's given the time of the level `printed`.
spec fn hits(printed: Level, level: Level, settings: Settings) -> Bool {
  settings.timer.hits(settings.timer.ticks_for(printed), level, settings.tolerance)
}

spec fn is_enough(cards: CardCount, wanted: LevelUses, settings: Settings) -> Bool {
  ladder = fit(wanted, cards, settings.tolerance)
  every it in wanted { hits(ladder.nearest(it.level), it.level, settings) }
}

pub fn remedy_for(wanted: LevelUses, settings: Settings) -> Remedy {
  // The fewest extra cards that leave no miss are offered, if any do.
  claim if result is :more_cards(offered) {
    offered > settings.cards and is_enough(offered, wanted, settings)
  }

  claim every cards in settings.cards + 1..=most_cards {
    if is_enough(cards, wanted, settings) { result is :more_cards(offered) and offered <= cards }
  }

  // The timer is blamed if a level misses with a card of its own, or with room to spare.
  spec fullest = fit(wanted, most_cards, settings.tolerance)
  claim if result is not :more_cards(_) {
    (result is :longer_base_time)
      == ((any it in wanted { not hits(it.level, it.level, settings) })
        or (has_room(fullest, wanted, settings.tolerance)
          and not is_enough(most_cards, wanted, settings)))
  }

  // Nobody is sent to lengthen a time that's long enough, or to drop values that the cards could
  // print.
  claim if result is :longer_base_time { not settings.timer.is_fine() }
  claim if result is :fewer_levels and not is_enough(settings.cards, wanted, settings) {
    wanted.size > most_cards + 1 and every other: Ladder {
      not (is_allowed(other.levels, wanted, most_cards)
        and has_room(other, wanted, settings.tolerance))
    }
  }

  levels = wanted.map(it => it.level)
  prove every it in wanted {
    if settings.timer.is_fine() { hits(it.level, it.level, settings) }
  } by {
    fine_timer_decides_only_ties(settings.timer, it.level, it.level, settings.tolerance)
  }

  for cards in settings.cards + 1..most_cards + 1 {
    invariant every fewer in settings.cards + 1..cards { not is_enough(fewer, wanted, settings) }

    if hits_all(levels, fit(wanted, cards, settings.tolerance), settings) {
      return :more_cards(cards)
    }
  }

  proof a_card_each_is_enough(wanted, settings)

  if levels.any(level => misses_alone(level, settings)) { return :longer_base_time }

  // If the most cards print every level nearer than the tolerance, only rounding can cause a miss.
  ladder = fit(wanted, most_cards, settings.tolerance)
  is_close =
    levels.all(level => (ladder.levels[ladder.rung_for(level)] - level).abs() < settings.tolerance)
  proof room_is_enough(wanted, settings)
  prove every other: Ladder {
    if is_allowed(other.levels, wanted, most_cards)
        and has_room(other, wanted, settings.tolerance) {
      is_close
    }
  } by {
    finds_room(wanted, most_cards, settings.tolerance, other)
  }

  if is_close and not hits_all(levels, ladder, settings) {
    :longer_base_time
  } else {
    :fewer_levels
  }
}

proof fn room_is_enough(wanted: LevelUses, settings: Settings) {
  spec ladder = fit(wanted, most_cards, settings.tolerance)
  claim if settings.timer.is_fine() and has_room(ladder, wanted, settings.tolerance) {
    is_enough(most_cards, wanted, settings)
  }

  if settings.timer.is_fine() and has_room(ladder, wanted, settings.tolerance) {
    prove every it in wanted { hits(ladder.nearest(it.level), it.level, settings) } by {
      fine_timer_decides_only_ties(
        settings.timer,
        ladder.nearest(it.level),
        it.level,
        settings.tolerance,
      )
    }
  }
}

proof fn a_card_each_is_enough(wanted: LevelUses, settings: Settings) {
  claim if wanted.size <= most_cards + 1
      and every it in wanted { hits(it.level, it.level, settings) } {
    is_enough(most_cards, wanted, settings)
  }

  ladder = fit(wanted, most_cards, settings.tolerance)
  prove if wanted.size <= most_cards + 1 {
    every i, it in wanted {
      ladder.levels[i] == it.level and ladder.nearest(it.level) == it.level
    }
  }
}

// Once the offered cards are taken, the whole painting has no misses.
pub proof fn offered_cards_work(painting: Painting, settings: Settings, cell: Size) {
  require cell < painting.levels.size

  spec wanted = painting.level_uses()
  claim if remedy_for(wanted, settings) returns :more_cards(cards)
      and Plan(
        painting.levels,
        fit(wanted, cards, settings.tolerance),
        settings.timer,
      ) returns plan {
    plan.timer.hits(plan.exposures[cell], painting.levels[cell], settings.tolerance)
  }
}

fn misses_alone(level: Level, settings: Settings) -> Bool {
  claim result == not hits(level, level, settings)

  settings.timer.judge(settings.timer.ticks_for(level), level, settings.tolerance) is not :on_target
}

fn hits_all(levels: [Level], ladder: Ladder, settings: Settings) -> Bool {
  claim result == every level in levels { hits(ladder.nearest(level), level, settings) }

  verdicts = Plan(levels, ladder, settings.timer).verdicts(levels, settings.tolerance)
  verdicts.all(verdict => verdict is :on_target)
}
