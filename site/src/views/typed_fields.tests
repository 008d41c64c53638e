import random
import test_tabs { BrowserTab, css, open_blank_tab }
import ../helpers { base_field, enter, length_field, open_cleared, open_sample, point, rack, times }

with test_tabs

fn complaints(tab: BrowserTab) -> List<Text> { tab.texts(css(".field-error")) }

test "a base time that can't be used changes nothing, and says what would do" {
  tab = open_sample()
  before = times(tab)
  range = "Enter a time from 1 to 600 seconds."
  spelling = "Enter a plain number such as 1.5, with at most 1 decimal place."
  for (mistake, complaint) in [
    ("", "This is required."), ("0", range), ("-4", range), ("0.9", range), ("600.1", range),
    ("700", range), ("ten", spelling), ("8.25", spelling), ("1,000", spelling),
  ] {
    enter(tab, base_field, mistake)
    expect times(tab) == before and complaints(tab) == [complaint]
  }

  for (limit, first_step) in [("1", "0.6 s"), ("600", "378.0 s")] {
    enter(tab, base_field, limit)
    expect times(tab)[0] == first_step and complaints(tab) == []
  }
}

test "8.50 is taken as a base time, and 8.25 isn't" {
  tab = open_sample()
  steps: List<Text> = ["5.4 s", "1.3 s", "1.8 s", "5.0 s", "10.5 s"]
  enter(tab, base_field, "8.50")
  expect times(tab) == steps and complaints(tab) == []
  expect tab.value(base_field) == "8.5"
  enter(tab, base_field, "8.25")
  expect times(tab) == steps and complaints(tab).size == 1
}

test "a base time is taken without Enter, keeps the tick, and follows another tab's" {
  set_time_limit(120s)
  tab = open_cleared()
  tab.type("Timer counts in", "1 s")
  tab.type(base_field, "20")
  tab.press("tab")
  expect times(tab) == ["20 s"] and tab.value(base_field) == "20.0"
  tab.type(base_field, "7")
  point(tab, 60.0, 40.0)
  tab.pointer_down()
  tab.pointer_up()
  expect times(tab) == ["7 s", "7 s"]
  enter(open_sample(), base_field, "9")
  expect times(tab) == ["9 s", "9 s"] and tab.value(base_field) == "9.0"
}

test "a print length that can't be used changes nothing, and says what would do" {
  tab = open_sample()
  tab.type("Card height", "0")
  before = rack(tab)
  for mistake in ["50", "99", "601"] {
    enter(tab, length_field, mistake)
    expect rack(tab) == before
    expect complaints(tab) == ["Enter a length from 100 to 600 mm."]
  }

  // Card C spans the picture's 120 cells, and a margin of 6 on each side.
  for (limit, width) in [("100", 110), ("600", 660)] {
    enter(tab, length_field, limit)
    expect rack(tab)[2].starts_with("Card C {width} × ") and complaints(tab) == []
  }
}

test "240.0 is taken as a print length, and 304.8 isn't" {
  tab = open_sample()
  enter(tab, length_field, "240.0")
  expect rack(tab)[3] == "Card D 158 × 88 mm" and complaints(tab) == []
  expect tab.value(length_field) == "240"
  enter(tab, length_field, "304.8")
  expect rack(tab)[3] == "Card D 158 × 88 mm" and complaints(tab) == ["Enter a whole number."]
}

test "a comma that isn't the reader's decimal point doesn't make 240,000 into 240" {
  tab = open_sample()
  before = rack(tab)
  enter(tab, length_field, "240,000")
  expect rack(tab) == before and complaints(tab).size == 1
}

// A reader's language, and the decimal mark and digits that she types.
data Spelling { language: Text, mark: Text, digits: Text }

const spellings: List<Spelling> = [
  Spelling { language: "en", mark: ".", digits: "0123456789" },
  Spelling { language: "de", mark: ",", digits: "0123456789" },
  Spelling { language: "de", mark: ".", digits: "0123456789" },
  Spelling { language: "ar-EG", mark: "٫", digits: "٠١٢٣٤٥٦٧٨٩" },
]

fn Spelling.of(self, plain: Str) -> Text {
  numerals = @digits.chars.list()
  plain.bytes.map(it => if it == '.' { "{@mark}" } else { "{numerals[it - '0']}" }).join("")
}

// Enters each case's number in every spelling, with each count of zeros after it. A case also says
// whether it's taken, and what the setting is afterward, which `is_set_to` checks.
fn expect_zeros_not_to_matter(
  field: Str,
  counts: [Int],
  cases: [(Str, Bool, Str)],
  is_set_to: fn(BrowserTab, Str) -> Bool,
) {
  spelling = each(spellings)
  tab = open_blank_tab()
  tab.set_language(spelling.language)
  tab.visit("/")
  tab.click("Clear the painting")
  for zeros in counts {
    for (plain, is_taken, setting) in cases {
      enter(tab, field, spelling.of(plain + "0".repeat(zeros)))
      expect complaints(tab).is_empty() == is_taken and is_set_to(tab, setting)
    }
  }
}

test "zeros at the end of a base time's decimals never matter, in any language" {
  set_time_limit(120s)
  expect_zeros_not_to_matter(
    base_field,
    [1, 2, 20],
    [
      ("600.0", true, "600.0"), ("8.05", false, "600.0"), ("10.5", true, "10.5"),
      ("600.1", false, "10.5"),
    ],
    (tab, base) => times(tab) == ["{base} s"],
  )
}

test "zeros after a length's decimal point never matter, in any language" {
  set_time_limit(120s)
  expect_zeros_not_to_matter(
    length_field,
    [0, 1, 3, 20],
    [("600.", true, "600"), ("304.8", false, "600"), ("100.", true, "100"), ("60.", false, "100")],
    (tab, length) => (tab.stored(:unsent, "settings") else "").contains(
      "\"print_length\":{length},"
    ),
  )
}

// Returns the warnings that the front page begins with, once it has checked them against the
// fields.
fn checked_warnings(tab: BrowserTab) -> List<Text> {
  tab.set_printing(true)
  warnings = tab.texts(css(".front > :has(~ h2)"))
  words = tab.texts(css(".setup"))[0].words().list()
  (base, length) = (words[2], words[5])
  tab.set_printing(false)
  var needed = List<Text>()
  if tab.value(base_field) != base {
    needed.push("Check the base time: this sheet is for {base} s.")
  }

  if tab.value(length_field) != length {
    needed.push("Check the print's long side: these cards are for {length} mm.")
  }

  expect warnings == needed
  warnings
}

test "whatever is typed in two tabs, the paper warns of just the fields that it doesn't follow" {
  set_time_limit(120s)
  var rng = random.new(each(1, 2))
  (tab, other) = (open_cleared(), open_sample())
  var most_warnings = 0
  for _ in 0..25 {
    (field, good, bad) = [
      (base_field, ["12.0", "9.0", "20"], ["8.25", "", "700"]),
      (length_field, ["250", "305", "400"], ["304.8", "50", "a4"]),
    ][rng.below(2)]
    typed = [good, bad][rng.below(2)][rng.below(3)]
    match rng.below(6) {
      0 => enter(other, field, good[rng.below(3)])
      1 => enter(tab, field, typed)
      2 => {
        tab.type(field, typed)
        tab.click("Print sheet and cards")
        left = checked_warnings(tab)
        expect left.size == tab.count(css(".field-error"))
      }
      else => tab.type(field, typed)
    }

    most_warnings = max(most_warnings, checked_warnings(tab).size)
  }

  expect most_warnings == 2
}
