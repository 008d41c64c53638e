test "a ratio is within a millionth of the true power of two" {
  for change in -36..=48 {
    exact = (F64(change) / 12.0).exp2()
    expect (F64(ratio(change)) / F64(unit_ratio) / exact).is_near(1.0, 0.000001)
  }
}

expect signed_text(0) == "0"
expect signed_text(-4) == "−⅓"
expect signed_text(5) == "+⁵\u{2044}₁₂"
expect signed_text(12) == "+1"
expect signed_text(18) == "+1½"
expect signed_text(-24) == "−2"

test "every twelfth of a stop is written in its lowest terms" {
  written = List.filled_by(12, i => unsigned_text(i + 1).replace("\u{2044}", "/"))
  expect written.join(" ") == "¹/₁₂ ⅙ ¼ ⅓ ⁵/₁₂ ½ ⁷/₁₂ ⅔ ¾ ⅚ ¹¹/₁₂ 1"
}
