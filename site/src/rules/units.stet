// The three ways that a time is counted.
import ./stops { unit_ratio }

// A count of the timer's ticks, so how long it is depends on the timer.
pub type Ticks = Size

// Tenths of a second. Every tick, base time and limit is a whole number of these.
pub type Tenths = Int

// A time that hasn't been rounded for the timer, such as a target or a cell's soft light. A tenth
// of a second is `unit_ratio` of these, so a base time multiplied by any ratio is a whole number.
pub type ExactTime = distinct Int

pub fn ExactTime.from_tenths(tenths: Tenths) -> ExactTime { ExactTime(tenths * unit_ratio) }

// A time that's exactly halfway rounds up.
pub fn ExactTime.nearest_tenth(self) -> Tenths { (Int(self) + unit_ratio / 2) / unit_ratio }
