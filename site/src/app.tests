import test_tabs { TabStorageArea, css }
import ./helpers {
  all_clear, base_field, enter, gray_at, open_cleared, open_sample, rack, reading_at, sheet, times,
}

with test_tabs

test "the sample opens with its sky burned in, and a timer sheet" {
  tab = open_sample()
  expect gray_at(tab, 50.0, 2.0) < 125

  // Twelve seconds at −⅔, −⅓, 0, +⅔ and +1½ stops is 7.56, 9.52, 12, 19.05 and 33.94.
  expect sheet(tab) == [
    "Base exposure No card 7.6 s 7.6 s",
    "Card A Dodge at −⅔, 40% up 1.9 s 9.5 s",
    "Card B Dodge at −⅓, 40% up 2.5 s 12.0 s",
    "Card C Burn to +⅔, 40% up 7.0 s 19.0 s",
    "Card D Burn to +1½, 40% up 14.9 s 33.9 s",
  ]
}

test "a new base time or timer gives new times in the same ratios" {
  tab = open_sample()
  enter(tab, base_field, "20")
  expect times(tab) == ["12.6 s", "3.3 s", "4.1 s", "11.7 s", "24.9 s"]
  tab.type("Timer counts in", "1 s")
  expect times(tab) == ["13 s", "3 s", "4 s", "12 s", "25 s"]
  tab.type("Timer counts in", "0.5 s")
  expect times(tab) == ["12.5 s", "3.5 s", "4.0 s", "11.5 s", "25.0 s"]
}

// README.md gives this as its example.
test "at 16 s in half seconds, three cards print the sample within the tolerance" {
  tab = open_sample()
  enter(tab, base_field, "16")
  tab.type("Timer counts in", "0.5 s")
  tab.type("Cut no more than", "3 cards")
  expect sheet(tab) == [
    "Base exposure No card 11.5 s 11.5 s",
    "Card A Dodge at −½, 40% up 4.5 s 16.0 s",
    "Card B Burn to +⅔, 40% up 9.5 s 25.5 s",
    "Card C Burn to +1½, 40% up 20.0 s 45.5 s",
  ]
  expect rack(tab)
    == ["Card A 94 × 42 mm, 2 pieces on wires", "Card B 165 × 65 mm", "Card C 165 × 91 mm"]
  expect tab.is_visible(all_clear)
  expect reading_at(tab, 20.0, 50.0) == "Painted −⅓: Base 11.5 s"
  tab.set_printing(true)
  expect tab.count(css(".cutting-sheet")) == 3
}

test "the page fits a phone" {
  tab = open_sample()
  tab.resize(360, 740)
  expect not tab.overflows_horizontally(css("html"))
  tab.click("Rehearse")
  expect not tab.overflows_horizontally(css("html"))
}

test "nothing panics under random use" {
  set_time_limit(120s)
  open_sample().run_random_steps(40)
}

test "whatever is saved under random use is kept where a crash can't take it" {
  set_time_limit(120s)
  tab = open_cleared()
  tab.type("Card height", "0")
  tab.run_random_steps(20)
  areas: List<TabStorageArea> = [:local, :session, :device, :tab]
  expect areas.flat_map(area => tab.stored_keys(area)) == []
  expect not tab.stored_keys(:unsent).is_empty()
}
