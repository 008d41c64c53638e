import test_tabs { BrowserTab, css }
import ../helpers {
  all_clear, base_field, dab, enter, faults, hatching, open_cleared, open_row, open_sample,
  own_heights, reading_at, sheet, times,
}
import ../rules/outline { encloses }

with test_tabs

// A place in each of the sample's areas.
const places = [
  ("suit", 83.5, 50.5), ("chapel", 20.5, 50.5), ("lake", 50.5, 50.5), ("low sky", 60.5, 18.5),
  ("high sky", 60.5, 4.5),
]

fn hatched(tab: BrowserTab) -> List<Text> {
  path = hatching(tab) else return []
  places.filter(((_, x, y)) => encloses(path, x, y)).map(((name, _, _)) => "{name}")
}

fn is_hatched(tab: BrowserTab, x: F64, y: F64) -> Bool {
  encloses(hatching(tab) else panic("nothing is hatched"), x, y)
}

test "with too few cards, the areas that miss are hatched and listed, and the offered fix works" {
  tab = open_sample()
  expect hatched(tab) == []
  tab.type("Cut no more than", "2 cards")
  expect times(tab) == ["12.0 s", "7.0 s", "14.9 s"]
  expect hatched(tab) == ["suit", "chapel"]
  expect faults(tab) == [
    "−⅔ is too dark: it gets 12.0 s and needs 7.6 s.",
    "−⅓ is too dark: it gets 12.0 s and needs 9.5 s.",
  ]

  // The two dodges share a card at −½.
  tab.click("Fix it with 3 cards")
  expect times(tab) == ["8.5 s", "3.5 s", "7.0 s", "14.9 s"]
  expect hatched(tab) == [] and tab.is_visible(all_clear)
}

test "a wider tolerance lets a near miss through" {
  tab = open_sample()
  tab.type("Cut no more than", "1 card")
  tab.type("Tolerance", "½ stop")
  expect hatched(tab) == ["suit"] and tab.is_visible("Hatched areas miss by more than ½ stop.")
}

test "a miss that's the timer's fault asks for a longer base time" {
  tab = open_sample()
  enter(tab, base_field, "1")
  tab.type("Timer counts in", "1 s")
  expect times(tab) == ["1 s", "0 s", "0 s", "1 s", "1 s"]
  expect hatched(tab) == ["suit", "chapel", "low sky"]
  expect tab.has_text(css(".remedy"), "use a longer base time")
}

test "a tighter tolerance finds a miss that's too light, and hatches just its cells" {
  tab = open_row([0, 6, 6, 6, 8, 6])
  tab.type("Cut no more than", "1 card")
  expect tab.is_visible(all_clear)
  tab.type("Tolerance", "¹\u{2044}₁₂ stop")
  expect not tab.has_text(css(".panel .accuracy"), "Every area")
  expect faults(tab) == ["+⅔ is too light: it gets 17.0 s and needs 19.0 s."]
  expect List.filled_by(6, x => is_hatched(tab, F64(x) + 0.5, 0.5))
    == [false, false, false, false, true, false]
}

test "a painting with too many values for eight cards asks for fewer" {
  tab = open_row([-24, -18, -12, -6, 0, 6, 12, 18, 24, 30])
  expect tab.texts(css(".remedy"))
    == ["Even 8 cards aren't enough. Paint with fewer values, or allow a wider tolerance."]
  tab.type("Cut no more than", "8 cards")
  expect times(tab).size == 9 and faults(tab).size == 1
}

test "a burn keeps its card when a larger area is within the tolerance without one" {
  tab = open_row([0, 4, 4, 36])
  tab.type("Cut no more than", "1 card")
  tab.type("Tolerance", "⅓ stop")
  expect times(tab) == ["12.0 s", "84.0 s"]
  expect tab.is_visible("Every area is within ⅓ stop of its target.")
}

test "many values that the cards could print ask for a longer base time, and that works" {
  tab = open_row([-24, -18, -12, -8, -4, 0, 8, 12, 18, 24, 36])
  tab.type("Cut no more than", "8 cards")
  tab.type("Timer counts in", "1 s")
  expect tab.has_text(css(".remedy"), "use a longer base time")
  enter(tab, base_field, "36")
  expect tab.is_visible(all_clear)
}

test "a face that's too narrow for the soft edge is hatched whole and listed, with no advice on the sums" {
  set_time_limit(120s)
  tab = open_cleared()
  dab(tab, "Dodge −1", 4, 77.0, 35.0)
  expect [74.5, 75.5, 76.5, 77.5, 78.5, 79.5].map(x => is_hatched(tab, x, 35.5))
    == [false, true, true, true, true, false]
  expect faults(tab) == ["−1 is too narrow: it gets 8.6 s and needs 6.0 s."]
  expect tab.is_visible("Hatched areas miss by more than ¼ stop.") and not tab.is_visible(all_clear)
  expect tab.texts(css(".remedy")) == ["Lower the cards"]
  expect reading_at(tab, 77.5, 35.5) == "Painted −1: Base 6.0 s, about 8.6 s with soft edges"
  expect reading_at(tab, 20.0, 20.0) == "Unpainted: Base 6.0 s + A 6.0 s = 12.0 s"

  enter(tab, base_field, "20")
  expect faults(tab) == ["−1 is too narrow: it gets 14.3 s and needs 10.0 s."]
  tab.set_printing(true)
  expect tab.texts(css(".printout .accuracy")) == [
    "Hatched areas miss by more than ¼ stop. −1 is too narrow: it gets 14.3 s and needs 10.0 s.",
  ]
  tab.set_printing(false)
  tab.type("Aperture", "f/11")
  expect tab.is_visible(all_clear) and tab.count(css(".missed")) == 0
}

fn open_three_dabs() -> BrowserTab {
  tab = open_cleared()
  for (size, x, y) in [(12, 20.0, 40.0), (4, 77.0, 35.0), (3, 40.0, 60.0)] {
    dab(tab, "Dodge −1", size, x, y)
  }

  tab
}

test "only a level's narrow areas are hatched, and its one line is about the worst" {
  set_time_limit(120s)
  tab = open_three_dabs()
  expect is_hatched(tab, 77.5, 35.5)
    and is_hatched(tab, 40.5, 60.5)
    and not is_hatched(tab, 20.5, 40.5)
  expect faults(tab) == ["−1 is too narrow: it gets 10.9 s and needs 6.0 s."]
  tab.click("Lower the cards")
  expect own_heights(tab) == ["20%"] and tab.is_visible(all_clear)
}

test "a hole that's erased from a burn can be too narrow, and a speck can't" {
  set_time_limit(120s)
  tab = open_cleared()
  dab(tab, "Burn +1", 40, 60.0, 40.0)
  dab(tab, "Erase to 0", 4, 60.0, 40.0)
  expect is_hatched(tab, 60.5, 40.5) and not is_hatched(tab, 5.5, 5.5)
  expect faults(tab) == ["0 is too narrow: it gets 17.1 s and needs 12.0 s."]

  tab.click("Clear the painting")
  tab.click("Replace")
  dab(tab, "Dodge −1", 3, 60.0, 40.0)
  expect faults(tab).size == 1
  dab(tab, "Erase to 0", 3, 61.0, 40.0)
  expect times(tab) == ["6.0 s", "6.0 s"]
    and tab.is_visible(all_clear)
    and tab.count(css(".missed")) == 0
}

test "narrow levels are listed after the misses, even if they're lighter" {
  tab = open_row(List.filled_by(44, x => if x == 3 { 6 } else if 20 <= x < 24 { -12 } else { 0 }))
  tab.type("Cut no more than", "1 card")
  tab.type("Card height", "60")

  // The disc has 89 cells, and at most 42 of them are in the dodge's four columns.
  expect faults(tab) == [
    "+½ is too light: it gets 12.0 s and needs 17.0 s.",
    "−1 is too narrow: it gets 9.2 s and needs 6.0 s.",
  ]
  expect is_hatched(tab, 3.5, 0.5) and is_hatched(tab, 21.5, 0.5) and not is_hatched(tab, 10.5, 0.5)
  expect tab.texts(css(".remedy")) == ["Fix it with 2 cards", "Lower the cards"]
  tab.click("Lower the cards")
  expect faults(tab).size == 1 and tab.texts(css(".remedy")) == ["Fix it with 2 cards"]
}

test "lowering moves only the card that's to blame, and is one step to undo" {
  set_time_limit(120s)
  tab = open_cleared()
  dab(tab, "Burn +1", 30, 30.0, 20.0)
  tab.type("Height of Card A", "60%")
  dab(tab, "Dodge −1", 4, 77.0, 35.0)
  expect sheet(tab)[1..]
    == ["Card A Dodge at −1, 40% up 6.0 s 12.0 s", "Card B Burn to +1, 60% up 12.0 s 24.0 s"]
  expect is_hatched(tab, 77.5, 35.5)

  tab.click("Lower the cards")
  expect own_heights(tab) == ["35%", "60%"]
  expect tab.is_visible(all_clear) and not tab.is_visible("Lower the cards")
  expect reading_at(tab, 77.5, 35.5).ends_with("about 6.7 s with soft edges")
  expect reading_at(tab, 44.5, 20.5).ends_with("= 24.0 s, about 18.3 s with soft edges")
  tab.press("ctrl+z")
  expect own_heights(tab) == ["Usual", "60%"] and is_hatched(tab, 77.5, 35.5)
}

test "an area that misses isn't too narrow as well, until its sum has been fixed" {
  set_time_limit(120s)
  tab = open_sample()
  tab.type("Card height", "65")
  tab.type("Cut no more than", "2 cards")
  expect faults(tab) == [
    "−⅔ is too dark: it gets 12.0 s and needs 7.6 s.",
    "−⅓ is too dark: it gets 12.0 s and needs 9.5 s.",
  ]
  expect tab.texts(css(".remedy")) == ["Fix it with 3 cards"]

  tab.click("Fix it with 3 cards")
  expect hatched(tab) == ["suit"]
    and faults(tab) == ["−⅔ is too narrow: it gets 9.4 s and needs 7.6 s."]
  expect times(tab) == ["8.5 s", "3.5 s", "7.0 s", "14.9 s"]
  tab.click("Lower the cards")
  expect own_heights(tab) == ["55%", "Usual", "Usual"] and hatched(tab) == []
  expect times(tab) == ["8.5 s", "3.5 s", "7.0 s", "14.9 s"]
}

test "the slider stays under the pointer as narrow areas are listed" {
  tab = open_sample()
  before = tab.bounding_box("Card height").y
  tab.type("Card height", "70")
  expect not faults(tab).is_empty() and tab.bounding_box("Card height").y == before
}

test "a target that's exactly halfway rounds up, as its swatch and its step do" {
  set_time_limit(120s)
  tab = open_cleared()
  dab(tab, "Dodge −1", 4, 77.0, 35.0)
  for (base, given, needed) in [
    ("12.1", "8.7 s", "6.1 s"), ("17.7", "12.7 s", "8.9 s"), ("12.3", "8.8 s", "6.2 s"),
  ] {
    enter(tab, base_field, base)
    expect faults(tab) == ["−1 is too narrow: it gets {given} and needs {needed}."]
    expect times(tab)[0] == needed and tab.texts(css(".strip small"))[2] == needed
  }

  tab.type("Timer counts in", "1 s")
  enter(tab, base_field, "2.9")
  expect faults(tab) == ["−1 is too light: it gets 1 s and needs 1.5 s."]
}
