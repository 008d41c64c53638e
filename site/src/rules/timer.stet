// The enlarger's timer, which turns a change in stops into a whole number of ticks.
import json { Json }
import ./stops { Change, Level, Tolerance, ratio, unit_ratio }

// The smallest step that a timer can be set by.
pub table Tick | tenths: Int | label: Str {
  tenth        | 1           | "0.1 s"
  half         | 5           | "0.5 s"
  second       | 10          | "1 s"
}

pub Tick is Json

// From one second to ten minutes, in tenths of a second.
pub type BaseTime = Int where 10 <= it <= 6000

// `base` is the time that an unpainted part of the picture should get.
pub data Timer { base: BaseTime = 120, tick: Tick = :tenth }
pub Timer is Json

// The time that a change calls for before it's rounded, in tenths of a second times unit_ratio.
pub fn Timer.ideal(self, change: Change) -> Int { @base * ratio(change) }

// A number of ticks, in the units of `ideal`.
pub spec fn Timer.length(self, ticks: Int) -> Int { ticks * @tick.tenths * unit_ratio }

// Whether `ticks` is within half a tick of the base time multiplied by the level's ratio.
pub spec fn Timer.is_rounding_of(self, ticks: Int, level: Level) -> Bool {
  2 * (@length(ticks) - @base * ratio(level)).abs() <= @length(1)
}

pub fn Timer.ticks_for(self, level: Level) -> Size {
  claim @is_rounding_of(result, level)

  tick = @tick.tenths * unit_ratio
  (@ideal(level) + tick / 2) / tick
}

pub proof fn darker_is_never_shorter(timer: Timer, lighter: Level, darker: Level) {
  claim if lighter <= darker { timer.ticks_for(lighter) <= timer.ticks_for(darker) }

  stops.more_stops_give_more_light(lighter, darker)
}

pub type Verdict = on_target | too_light | too_dark

// Whether an exposure is no further than the tolerance from its target.
pub spec fn Timer.hits(self, ticks: Int, target: Level, tolerance: Tolerance) -> Bool {
  @base * ratio(target - tolerance) <= @length(ticks) <= @base * ratio(target + tolerance)
}

// Compares an exposure with the unrounded target, so that a coarse timer can cause a miss too.
pub fn Timer.judge(self, ticks: Int, target: Level, tolerance: Tolerance) -> Verdict {
  claim (result is :too_light) == (@length(ticks) < @base * ratio(target - tolerance))
  claim (result is :too_dark) == (@length(ticks) > @base * ratio(target + tolerance))

  given = ticks * @tick.tenths * unit_ratio
  if given < @ideal(target - tolerance) { return :too_light }
  if given > @ideal(target + tolerance) { :too_dark } else { :on_target }
}

// From this many ticks of base time, rounding moves an exposure by less than a twelfth of a stop.
pub const ample_ticks = 36

pub spec fn Timer.is_fine(self) -> Bool { @base >= ample_ticks * @tick.tenths }

// With such a timer, only a gap of exactly the tolerance can go either way.
pub proof fn fine_timer_decides_only_ties(
  timer: Timer,
  printed: Level,
  target: Level,
  tolerance: Tolerance,
) {
  require timer.is_fine()

  spec gap = (printed - target).abs()
  claim if gap != tolerance {
    timer.hits(timer.ticks_for(printed), target, tolerance) == (gap < tolerance)
  }

  rounds_within_a_twelfth(timer, printed)
  ideal_rises(timer, target - tolerance, printed - 1)
  ideal_rises(timer, printed + 1, target + tolerance)
  ideal_rises(timer, printed + 1, target - tolerance)
  ideal_rises(timer, target + tolerance, printed - 1)
}

proof fn ideal_rises(timer: Timer, lower: Change, higher: Change) {
  claim if lower <= higher { timer.base * ratio(lower) <= timer.base * ratio(higher) }
}

proof fn rounds_within_a_twelfth(timer: Timer, level: Level) {
  require timer.is_fine()
  claim timer.base * ratio(level - 1)
    < timer.length(timer.ticks_for(level))
    < timer.base * ratio(level + 1)

  prove 2 * ample_ticks * (ratio(level) - ratio(level - 1)) > unit_ratio
  prove 2 * ample_ticks * (ratio(level + 1) - ratio(level)) > unit_ratio
}

// What someone who reads "8.5 s" or "8 s" would set a timer to, in tenths of a second.
pub spec fn tenths_in(text: Str) -> Int? {
  (number, unit) = text.cut(' ')
  if unit != some("s") { return none }
  (whole, fraction) = number.cut('.')
  seconds = try whole.to_int()
  digit = fraction else return seconds * 10
  if digit.size == 1 { seconds * 10 + try digit.to_int() } else { none }
}

// Writes a number of ticks as the timer shows it, as in "8.5 s".
pub fn Timer.time_text(self, ticks: Int) -> Text {
  claim if ticks >= 0 { tenths_in(result) == some(ticks * @tick.tenths) }

  if @tick is :second { "{ticks} s" } else { "{tenths_text(ticks * @tick.tenths)} s" }
}

pub fn tenths_text(tenths: Int) -> Text { "{tenths / 10}.{tenths % 10}" }

// What someone reads "8.5 s" or "0.25 s" as, in the units of `ideal`.
spec fn time_in(text: Str) -> Int? {
  if tenths_in(text) is some(tenths) { return tenths * unit_ratio }
  (number, unit) = text.cut(' ')
  (whole, some(digits)) = number.cut('.') else return none
  if unit != some("s") or digits.size != 2 { return none }
  (try whole.to_int() * 100 + try digits.to_int()) * (unit_ratio / 10)
}

// Writes a time that's in the units of `ideal`. Under a second, a miss can be smaller than a tenth.
pub fn seconds_text(time: Int) -> Text {
  // It's the nearest tenth or hundredth, and a time that's exactly halfway rounds up.
  spec step = if time < 10 * unit_ratio { unit_ratio / 10 } else { unit_ratio }
  claim if time >= 0 {
    time_in(result) is some(shown) and -step < 2 * (shown - time) <= step
  }

  if time >= 10 * unit_ratio {
    return "{tenths_text((time + unit_ratio / 2) / unit_ratio)} s"
  }

  hundredths = (10 * time + unit_ratio / 2) / unit_ratio
  "{hundredths / 100}.{(hundredths % 100).zero_pad(2)} s"
}
