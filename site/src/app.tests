import test_tabs { BrowserTab, TabStorageArea, css, open_blank_tab }
import ./helpers {
  base_field, enter, gray_at, length_field, open_cleared, open_sample, point, rack, sheet, times,
}

with test_tabs

test "the sample opens with its sky burned in, and a timer sheet" {
  tab = open_sample()
  expect gray_at(tab, 50.0, 2.0) < 125

  // Twelve seconds at −⅔, −⅓, 0, +⅔ and +1½ stops is 7.56, 9.52, 12, 19.05 and 33.94.
  expect sheet(tab) == [
    "Base exposure No card 7.6 s 7.6 s",
    "Card A Dodge at −⅔, 40% up 1.9 s 9.5 s",
    "Card B Dodge at −⅓, 40% up 2.5 s 12.0 s",
    "Card C Burn to +⅔, 40% up 7.0 s 19.0 s",
    "Card D Burn to +1½, 40% up 14.9 s 33.9 s",
  ]
}

test "a new base time or timer gives new times in the same ratios" {
  tab = open_sample()
  enter(tab, base_field, "20")
  expect times(tab) == ["12.6 s", "3.3 s", "4.1 s", "11.7 s", "24.9 s"]
  tab.type("Timer counts in", "1 s")
  expect times(tab) == ["13 s", "3 s", "4 s", "12 s", "25 s"]
  tab.type("Timer counts in", "0.5 s")
  expect times(tab) == ["12.5 s", "3.5 s", "4.0 s", "11.5 s", "25.0 s"]
}

fn complaints(tab: BrowserTab) -> List<Text> { tab.texts(css(".field-error")) }

test "a base time that can't be used changes nothing, and says what would do" {
  tab = open_sample()
  before = times(tab)
  range = "Enter a time from 1 to 600 seconds."
  spelling = "Enter a plain number such as 1.5, with at most 1 decimal place."
  for (mistake, complaint) in [
    ("", "This is required."), ("0", range), ("-4", range), ("0.9", range), ("600.1", range),
    ("700", range), ("ten", spelling), ("8.25", spelling), ("1,000", spelling),
  ] {
    enter(tab, base_field, mistake)
    expect times(tab) == before and complaints(tab) == [complaint]
  }

  for (limit, first_step) in [("1", "0.6 s"), ("600", "378.0 s")] {
    enter(tab, base_field, limit)
    expect times(tab)[0] == first_step and complaints(tab) == []
  }
}

test "8.50 is taken as a base time, and 8.25 isn't" {
  tab = open_sample()
  steps: List<Text> = ["5.4 s", "1.3 s", "1.8 s", "5.0 s", "10.5 s"]
  enter(tab, base_field, "8.50")
  expect times(tab) == steps and complaints(tab) == []
  expect tab.value(base_field) == "8.5"
  enter(tab, base_field, "8.25")
  expect times(tab) == steps and complaints(tab).size == 1
}

fn open_cleared_in(language: Str) -> BrowserTab {
  tab = open_blank_tab()
  tab.set_language(language)
  tab.visit("/")
  tab.click("Clear the painting")
  tab
}

// Writes a plain number with another language's decimal mark and digits.
fn spelled(plain: Str, mark: Str, digits: Str) -> Text {
  numerals = digits.chars.list()
  plain.bytes.map(it => if it == '.' { "{mark}" } else { "{numerals[it - '0']}" }).join("")
}

test "zeros at the end of a base time's decimals never matter, in any language" {
  set_time_limit(120s)
  (language, mark, digits) = each(
    ("en", ".", "0123456789"),
    ("de", ",", "0123456789"),
    ("de", ".", "0123456789"),
    ("ar-EG", "٫", "٠١٢٣٤٥٦٧٨٩"),
  )
  tab = open_cleared_in(language)
  for zeros in [1, 2, 20] {
    // Each entry is paired with the base time that it should leave.
    for (plain, left) in [
      ("600.0", "600.0"), ("8.05", "600.0"), ("10.5", "10.5"), ("600.1", "10.5"),
    ] {
      enter(tab, base_field, spelled(plain + "0".repeat(zeros), mark, digits))
      expect times(tab) == ["{left} s"] and complaints(tab).is_empty() == (plain == left)
    }
  }
}

test "a print length that can't be used changes nothing, and says what would do" {
  tab = open_sample()
  tab.type("Card height", "0")
  before = rack(tab)
  for mistake in ["50", "99", "601"] {
    enter(tab, length_field, mistake)
    expect rack(tab) == before
    expect complaints(tab) == ["Enter a length from 100 to 600 mm."]
  }

  // Card C spans the picture's 120 cells, and a margin of 6 on each side.
  for (limit, width) in [("100", 110), ("600", 660)] {
    enter(tab, length_field, limit)
    expect rack(tab)[2].starts_with("Card C {width} × ") and complaints(tab) == []
  }
}

test "240.0 is taken as a print length, and 304.8 isn't" {
  tab = open_sample()
  enter(tab, length_field, "240.0")
  expect rack(tab)[3] == "Card D 158 × 88 mm" and complaints(tab) == []
  expect tab.value(length_field) == "240"
  enter(tab, length_field, "304.8")
  expect rack(tab)[3] == "Card D 158 × 88 mm" and complaints(tab) == ["Enter a whole number."]
}

test "zeros after a length's decimal point never matter, in any language" {
  set_time_limit(120s)
  (language, mark, digits) = each(
    ("en", ".", "0123456789"),
    ("de", ",", "0123456789"),
    ("de", ".", "0123456789"),
    ("ar-EG", "٫", "٠١٢٣٤٥٦٧٨٩"),
  )
  tab = open_cleared_in(language)
  for zeros in [0, 1, 3, 20] {
    // Each entry is paired with the length that it should leave.
    for (plain, left) in [("600.", "600"), ("304.8", "600"), ("100.", "100"), ("60.", "100")] {
      enter(tab, length_field, spelled(plain + "0".repeat(zeros), mark, digits))
      expect complaints(tab).is_empty() == (plain == "{left}.")
      expect (tab.stored(:unsent, "settings") else "").contains("\"print_length\":{left},")
    }
  }
}

test "a comma that isn't the reader's decimal point doesn't make 240,000 into 240" {
  tab = open_sample()
  before = rack(tab)
  enter(tab, length_field, "240,000")
  expect rack(tab) == before and complaints(tab).size == 1
}

test "a base time is taken without Enter, keeps the tick, and follows another tab's" {
  set_time_limit(120s)
  tab = open_cleared()
  tab.type("Timer counts in", "1 s")
  tab.type(base_field, "20")
  tab.press("tab")
  expect times(tab) == ["20 s"] and tab.value(base_field) == "20.0"
  tab.type(base_field, "7")
  point(tab, 60.0, 40.0)
  tab.pointer_down()
  tab.pointer_up()
  expect times(tab) == ["7 s", "7 s"]
  enter(open_sample(), base_field, "9")
  expect times(tab) == ["9 s", "9 s"] and tab.value(base_field) == "9.0"
}

test "the page fits a phone" {
  tab = open_sample()
  tab.resize(360, 740)
  expect not tab.overflows_horizontally(css("html"))
  tab.click("Rehearse")
  expect not tab.overflows_horizontally(css("html"))
}

test "nothing panics under random use" {
  set_time_limit(120s)
  open_sample().run_random_steps(40)
}

test "whatever is saved under random use is kept where a crash can't take it" {
  set_time_limit(120s)
  tab = open_cleared()
  tab.type("Card height", "0")
  tab.run_random_steps(20)
  areas: List<TabStorageArea> = [:local, :session, :device, :tab]
  expect areas.flat_map(area => tab.stored_keys(area)) == []
  expect not tab.stored_keys(:unsent).is_empty()
}
