// Writes times, and says how someone would read them back. Each writer is named for its unit.
import ./stops { unit_ratio }
import ./timer { Tick }
import ./units { ExactTime, Tenths, Ticks }

// What someone who reads "8.5 s" or "8 s" would set a timer to, in tenths of a second.
pub spec fn tenths_in(text: Str) -> Int? {
  (number, unit) = text.cut(' ')
  if unit != some("s") { return none }
  (whole, fraction) = number.cut('.')
  seconds = try whole.to_int()
  digit = fraction else return seconds * 10
  if digit.size == 1 { seconds * 10 + try digit.to_int() } else { none }
}

// Writes a number of ticks as the timer shows it, as in "8.5 s".
pub fn ticks_text(ticks: Ticks, tick: Tick) -> Text {
  claim tenths_in(result) == some(ticks * tick.tenths)

  if tick is :second { "{ticks} s" } else { "{tenths_text(ticks * tick.tenths)} s" }
}

// Writes just the number of seconds, as in "8.5".
pub fn tenths_text(tenths: Tenths) -> Text { "{tenths / 10}.{tenths % 10}" }

// What someone reads "8.5 s" or "0.25 s" as, in the units of ExactTime.
spec fn time_in(text: Str) -> Int? {
  if tenths_in(text) is some(tenths) { return tenths * unit_ratio }
  (number, unit) = text.cut(' ')
  (whole, some(digits)) = number.cut('.') else return none
  if unit != some("s") or digits.size != 2 { return none }
  (try whole.to_int() * 100 + try digits.to_int()) * (unit_ratio / 10)
}

// Writes a time as in "8.5 s" or "0.25 s". Under a second, a miss can be smaller than a tenth.
pub fn exact_time_text(time: ExactTime) -> Text {
  // It's the nearest tenth or hundredth, and a time that's exactly halfway rounds up.
  spec step = if Int(time) < 10 * unit_ratio { unit_ratio / 10 } else { unit_ratio }
  claim if time >= 0 {
    time_in(result) is some(shown) and -step < 2 * (shown - Int(time)) <= step
  }

  if time >= ExactTime.from_tenths(10) { return "{tenths_text(time.nearest_tenth())} s" }
  hundredths = (time * 10).nearest_tenth()
  "{hundredths / 100}.{(hundredths % 100).zero_pad(2)} s"
}
