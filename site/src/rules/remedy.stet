// What would put a plan's misses right.
import ./fitting { CardCount, finds_room, fit, has_room, is_allowed, most_cards }
import ./ladder { Ladder }
import ./painting { LevelUses, Painting }
import ./plan { Plan }
import ./settings { Settings }
import ./stops { Level }
import ./timer { fine_timer_decides_only_ties }

part proofs/remedy

pub type Remedy = more_cards(CardCount) | longer_base_time | fewer_levels

pub fn remedy_for(wanted: LevelUses, settings: Settings) -> Remedy {
  // The fewest extra cards that leave no miss are offered, if any do.
  claim if result is :more_cards(offered) {
    offered > settings.cards and is_enough(offered, wanted, settings)
  }

  claim every cards in settings.cards + 1..=most_cards {
    if is_enough(cards, wanted, settings) { result is :more_cards(offered) and offered <= cards }
  }

  claim if result is not :more_cards(_) {
    (result is :longer_base_time) == is_spoiled_by_rounding(wanted, settings)
  }

  if fewest_cards_that_work(wanted, settings) is some(cards) { return :more_cards(cards) }
  if is_timer_to_blame(wanted, settings) { :longer_base_time } else { :fewer_levels }
}

// Only numbers above the present setting are tried.
fn fewest_cards_that_work(wanted: LevelUses, settings: Settings) -> CardCount? {
  levels = wanted.map(it => it.level)
  for cards in settings.cards + 1..most_cards + 1 {
    if hits_all(levels, fit(wanted, cards, settings.tolerance), settings) { return cards }
  }

  none
}

fn is_timer_to_blame(wanted: LevelUses, settings: Settings) -> Bool {
  claim result == is_spoiled_by_rounding(wanted, settings)

  levels = wanted.map(it => it.level)
  if levels.any(level => misses_alone(level, settings)) { return true }

  // If the most cards print every level nearer than the tolerance, only rounding can cause a miss.
  ladder = fit(wanted, most_cards, settings.tolerance)
  is_close =
    levels.all(level => (ladder.levels[ladder.rung_for(level)] - level).abs() < settings.tolerance)
  is_close and not hits_all(levels, ladder, settings)
}

fn misses_alone(level: Level, settings: Settings) -> Bool {
  claim result == not hits(level, level, settings)

  settings.timer.judge(settings.timer.ticks_for(level), level, settings.tolerance) is not :on_target
}

fn hits_all(levels: [Level], ladder: Ladder, settings: Settings) -> Bool {
  claim result == every level in levels { hits(ladder.nearest(level), level, settings) }

  verdicts = Plan(levels, ladder, settings.timer).verdicts(levels, settings.tolerance)
  verdicts.all(verdict => verdict is :on_target)
}

// Whether a level is on target when it's given the time of the level `printed`.
spec fn hits(printed: Level, level: Level, settings: Settings) -> Bool {
  settings.timer.hits(settings.timer.ticks_for(printed), level, settings.tolerance)
}

spec fn is_enough(cards: CardCount, wanted: LevelUses, settings: Settings) -> Bool {
  ladder = fit(wanted, cards, settings.tolerance)
  every it in wanted { hits(ladder.nearest(it.level), it.level, settings) }
}

// A level misses even with a card of its own, or with room to spare.
spec fn is_spoiled_by_rounding(wanted: LevelUses, settings: Settings) -> Bool {
  fullest = fit(wanted, most_cards, settings.tolerance)
  (any it in wanted { not hits(it.level, it.level, settings) })
    or (has_room(fullest, wanted, settings.tolerance)
      and not is_enough(most_cards, wanted, settings))
}

// Once the offered cards are taken, the whole painting has no misses.
pub proof fn offered_cards_work(painting: Painting, settings: Settings, cell: Size) {
  require cell < painting.levels.size

  spec wanted = painting.level_uses()
  claim if remedy_for(wanted, settings) returns :more_cards(cards)
      and Plan(
        painting.levels,
        fit(wanted, cards, settings.tolerance),
        settings.timer,
      ) returns plan {
    plan.timer.hits(plan.exposures[cell], painting.levels[cell], settings.tolerance)
  }
}

// Nobody is sent to lengthen a time that's long enough, or to drop values that the cards could
// print.
pub proof fn advice_is_needed(wanted: LevelUses, settings: Settings) {
  claim if remedy_for(wanted, settings) returns :longer_base_time { not settings.timer.is_fine() }
  claim if remedy_for(wanted, settings) returns :fewer_levels
      and not is_enough(settings.cards, wanted, settings) {
    wanted.size > most_cards + 1 and every other: Ladder {
      not (is_allowed(other.levels, wanted, most_cards)
        and has_room(other, wanted, settings.tolerance))
    }
  }

  // A fine timer can't spoil a level that has a card of its own, or room to spare.
  fine_timer_hits_alone(wanted, settings)
  room_is_enough(wanted, settings)

  // So if it isn't the timer, there aren't cards enough for one each, and no choice has room.
  a_card_each_is_enough(wanted, settings)
  most_cards_find_room(wanted, settings)
}
