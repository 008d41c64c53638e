// Tidies a number that was typed, in any language's digits, before a form reads it.
import unicode

const decimal_marks = ".,٫．"

// Drops the zeros at the end of the decimals, so that "8.50" is "8.5". The first decimal stays, so
// that it's still the form that decides whether the mark is the reader's own. In English, "1,000"
// mustn't turn into 1.
pub fn tidy_base_time(typed: Str) -> Text {
  var chars = unicode.trim(typed).chars.list()
  mark = chars.find_last_where(it => not unicode.is_digit(it)) else return typed
  if not decimal_marks.contains("{chars[mark]}") { return typed }
  while chars.size > mark + 2 and unicode.digit_value(chars[chars.size - 1]) == 0 {
    _ = chars.pop()
  }

  chars.map(it => "{it}").join("")
}

// Drops the decimals if they're all zeros, so that "240.0" is "240". A whole number can't have even
// one decimal, so here the form can't be left to judge the mark. `is_comma_decimal` says whether
// the reader writes one and a half as "1,5".
pub fn tidy_print_length(typed: Str, is_comma_decimal: Bool) -> Text {
  chars = unicode.trim(typed).chars.list()
  mark = chars.find_where(it => decimal_marks.contains("{it}")) else return typed
  if mark == 0 or (chars[mark] == ',' and not is_comma_decimal) { return typed }
  if chars[mark + 1..].any(it => unicode.digit_value(it) != 0) { return typed }
  chars[..mark].map(it => "{it}").join("")
}
