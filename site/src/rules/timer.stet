// The enlarger's timer, which turns a change in stops into a whole number of ticks.
import json { Json }
import ./stops { Change, Level, Tolerance, ratio, unit_ratio }
import ./units { ExactTime, Tenths, Ticks }

part proofs/timer

// The smallest step that a timer can be set by.
pub table Tick | tenths: Tenths | label: Str {
  tenth        | 1              | "0.1 s"
  half         | 5              | "0.5 s"
  second       | 10             | "1 s"
}

pub Tick is Json

// From one second to ten minutes.
pub type BaseTime = Tenths where 10 <= it <= 6000

// `base` is the time that an unpainted part of the picture should get.
pub data Timer { base: BaseTime = 120, tick: Tick = :tenth }
pub Timer is Json

// The time that a change calls for before it's rounded.
pub fn Timer.ideal(self, change: Change) -> ExactTime { ExactTime(@base * ratio(change)) }

pub fn Timer.exact_time(self, ticks: Ticks) -> ExactTime {
  ExactTime.from_tenths(ticks * @tick.tenths)
}

// A number of ticks in the units of ExactTime. A claim's numbers have no limit, so it's an Int.
pub spec fn Timer.length(self, ticks: Int) -> Int { ticks * @tick.tenths * unit_ratio }

// Whether `ticks` is within half a tick of the base time multiplied by the level's ratio.
pub spec fn Timer.is_rounding_of(self, ticks: Int, level: Level) -> Bool {
  2 * (@length(ticks) - @base * ratio(level)).abs() <= @length(1)
}

pub fn Timer.ticks_for(self, level: Level) -> Ticks {
  claim @is_rounding_of(result, level)

  tick = @exact_time(1)
  (@ideal(level) + tick / 2) / tick
}

pub type Verdict = on_target | too_light | too_dark

// Whether an exposure is no further than the tolerance from its target.
pub spec fn Timer.hits(self, ticks: Int, target: Level, tolerance: Tolerance) -> Bool {
  @base * ratio(target - tolerance) <= @length(ticks) <= @base * ratio(target + tolerance)
}

// Compares an exposure with the unrounded target, so that a coarse timer can cause a miss too.
pub fn Timer.judge(self, ticks: Ticks, target: Level, tolerance: Tolerance) -> Verdict {
  claim (result is :too_light) == (@length(ticks) < @base * ratio(target - tolerance))
  claim (result is :too_dark) == (@length(ticks) > @base * ratio(target + tolerance))

  given = @exact_time(ticks)
  if given < @ideal(target - tolerance) { return :too_light }
  if given > @ideal(target + tolerance) { :too_dark } else { :on_target }
}

// From this many ticks of base time, rounding moves an exposure by less than a twelfth of a stop.
pub const ample_ticks = 36

pub spec fn Timer.is_fine(self) -> Bool { @base >= ample_ticks * @tick.tenths }
