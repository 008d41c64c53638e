// Tidies a number that was typed, in any language's digits, before a form reads it.
import unicode

const decimal_marks = ".,٫．"

// The first decimal stays, so that it's still the form that decides whether the mark is the
// reader's own. In English, "1,000" mustn't turn into 1.
pub fn without_spare_zeros(typed: Str) -> Text {
  var chars = unicode.trim(typed).chars.list()
  mark = chars.find_last_where(it => not unicode.is_digit(it)) else return typed
  if not decimal_marks.contains("{chars[mark]}") { return typed }
  while chars.size > mark + 2 and unicode.digit_value(chars[chars.size - 1]) == 0 {
    _ = chars.pop()
  }

  chars.map(it => "{it}").join("")
}
