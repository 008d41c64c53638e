// Changes of exposure. They're counted in twelfths of a stop, so that halves, thirds and quarters
// are all whole numbers.

pub const one_stop = 12
pub const lightest = -2 * one_stop
pub const darkest = 3 * one_stop

// A change that can be painted. Below zero is a dodge, and above it is a burn.
pub type Level = Int where lightest <= it <= darkest

// How far a cell's exposure may be from what was painted, either way.
pub type Tolerance = Int where 1 <= it <= one_stop

// A level, give or take a tolerance.
pub type Change = Int where lightest - one_stop <= it <= darkest + one_stop

// Ratios are whole numbers, so that the rules about them are exact. This one means "unchanged".
pub const unit_ratio = 8_000_000

// What a change multiplies an exposure by, as a multiple of 1 / unit_ratio.
pub fn ratio(change: Change) -> Int {
  claim unit_ratio / 8 <= result <= unit_ratio * 16

  above_least = change + 3 * one_stop
  fraction = millionths(above_least % one_stop)
  match above_least / one_stop {
    0 => fraction
    1 => fraction * 2
    2 => fraction * 4
    3 => fraction * 8
    4 => fraction * 16
    5 => fraction * 32
    6 => fraction * 64
    else => fraction * 128
  }
}

// Two to the power of twelfths / 12.
table millionths(twelfths: Int) -> Int {
  0    => 1_000_000
  1    => 1_059_463
  2    => 1_122_462
  3    => 1_189_207
  4    => 1_259_921
  5    => 1_334_840
  6    => 1_414_214
  7    => 1_498_307
  8    => 1_587_401
  9    => 1_681_793
  10   => 1_781_797
  else => 1_887_749
}

pub proof fn each_stop_doubles(level: Level) {
  claim ratio(0) == unit_ratio
  claim ratio(level + one_stop) == 2 * ratio(level)
}

pub proof fn more_stops_give_more_light(lower: Change, higher: Change) {
  claim if lower < higher { ratio(lower) < ratio(higher) }
}

const fractions: List<Text> = [
  "",
  "¹\u{2044}₁₂",
  "⅙",
  "¼",
  "⅓",
  "⁵\u{2044}₁₂",
  "½",
  "⁷\u{2044}₁₂",
  "⅔",
  "¾",
  "⅚",
  "¹¹\u{2044}₁₂",
]

// Writes a number of twelfths in stops, as in "1½".
pub fn unsigned_text(twelfths: Size) -> Text {
  (whole, fraction) = (twelfths / one_stop, fractions[twelfths % one_stop])
  if 0 < twelfths < one_stop { fraction } else { "{whole}{fraction}" }
}

// Writes a level as a printer would on a work print, as in "+1½" or "−⅓".
pub fn signed_text(level: Level) -> Text {
  sign = if level > 0 { "+" } else if level < 0 { "−" } else { "" }
  "{sign}{unsigned_text(level.abs())}"
}
