// Which parts of a painting a plan gets wrong, and what would put that right.
import ./fitting { CardCount, fit, most_cards }
import ./ladder { Ladder }
import ./painting { LevelUses }
import ./plan { Plan }
import ./settings { Settings }
import ./stops { Level, signed_text, unit_ratio }
import ./timer { Timer, Verdict }

// Cells that are painted alike get the same exposure, so they hit or miss together.
pub data Miss { key level: Level, verdict: Verdict, ticks: Int }

pub fn misses_of(painted: [Level], plan: Plan, verdicts: [Verdict]) -> List<Miss> {
  var misses = List<Miss>()
  for cell, verdict in verdicts {
    if verdict is :on_target or misses.any(miss => miss.level == painted[cell]) { continue }
    misses.push(Miss { level: painted[cell], verdict, ticks: plan.exposures[cell] })
  }

  misses.sorted_by(miss => miss.level)
}

pub fn Miss.describe(self, timer: Timer) -> Text {
  fault = if @verdict is :too_dark { "dark" } else { "light" }
  seconds = F64(timer.ideal(@level)) / F64(unit_ratio) / 10.0

  // Under a second, a miss can be smaller than a tenth.
  wanted = seconds.to_fixed(if seconds < 1.0 { 2 } else { 1 })
  "{signed_text(@level)} is too {fault}: it gets {timer.time_text(@ticks)} and needs {wanted} s."
}

pub type Remedy = more_cards(CardCount) | longer_base_time | fewer_levels

pub fn remedy_for(wanted: LevelUses, settings: Settings) -> Remedy {
  levels = wanted.map(it => it.level)
  for cards in settings.cards + 1..=most_cards {
    if hits_all(levels, fit(wanted, cards, settings.tolerance), settings) {
      return :more_cards(cards)
    }
  }

  // If a card for every level wouldn't do, it's the timer's ticks that are too coarse.
  if hits_all(levels, Ladder { levels }, settings) { :fewer_levels } else { :longer_base_time }
}

fn hits_all(levels: [Level], ladder: Ladder, settings: Settings) -> Bool {
  verdicts = Plan(levels, ladder, settings.timer).verdicts(levels, settings.tolerance)
  verdicts.all(verdict => verdict is :on_target)
}
