// Why the advice that `remedy_for` gives is needed.
part of remedy

proof fn fine_timer_hits_alone(wanted: LevelUses, settings: Settings) {
  claim if settings.timer.is_fine() {
    every it in wanted { hits(it.level, it.level, settings) }
  }

  prove every it in wanted {
    if settings.timer.is_fine() { hits(it.level, it.level, settings) }
  } by {
    fine_timer_decides_only_ties(settings.timer, it.level, it.level, settings.tolerance)
  }
}

proof fn room_is_enough(wanted: LevelUses, settings: Settings) {
  spec ladder = fit(wanted, most_cards, settings.tolerance)
  claim if settings.timer.is_fine() and has_room(ladder, wanted, settings.tolerance) {
    is_enough(most_cards, wanted, settings)
  }

  if settings.timer.is_fine() and has_room(ladder, wanted, settings.tolerance) {
    prove every it in wanted { hits(ladder.nearest(it.level), it.level, settings) } by {
      fine_timer_decides_only_ties(
        settings.timer,
        ladder.nearest(it.level),
        it.level,
        settings.tolerance,
      )
    }
  }
}

proof fn a_card_each_is_enough(wanted: LevelUses, settings: Settings) {
  claim if wanted.size <= most_cards + 1
      and every it in wanted { hits(it.level, it.level, settings) } {
    is_enough(most_cards, wanted, settings)
  }

  ladder = fit(wanted, most_cards, settings.tolerance)
  prove if wanted.size <= most_cards + 1 {
    every i, it in wanted {
      ladder.levels[i] == it.level and ladder.nearest(it.level) == it.level
    }
  }
}

proof fn most_cards_find_room(wanted: LevelUses, settings: Settings) {
  spec fullest = fit(wanted, most_cards, settings.tolerance)
  claim every other: Ladder {
    if is_allowed(other.levels, wanted, most_cards)
        and has_room(other, wanted, settings.tolerance) {
      has_room(fullest, wanted, settings.tolerance)
    }
  }

  prove every other: Ladder {
    if is_allowed(other.levels, wanted, most_cards)
        and has_room(other, wanted, settings.tolerance) {
      has_room(fullest, wanted, settings.tolerance)
    }
  } by {
    finds_room(wanted, most_cards, settings.tolerance, other)
  }
}
