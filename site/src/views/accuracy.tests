import test_tabs { BrowserTab, css }
import ../helpers { enter, open_row, open_sample, times }
import ../rules/outline { encloses }

with test_tabs

// A place in each of the sample's areas.
const places = [
  ("suit", 83.5, 50.5), ("chapel", 20.5, 50.5), ("lake", 50.5, 50.5), ("low sky", 60.5, 18.5),
  ("high sky", 60.5, 4.5),
]

fn hatched(tab: BrowserTab) -> List<Text> {
  if tab.count(css("#surface .missed")) == 0 { return [] }
  path = tab.attribute(css("#surface .missed"), "d") else ""
  places.filter(((_, x, y)) => encloses(path, x, y)).map(((name, _, _)) => "{name}")
}

test "with too few cards, the areas that miss are hatched and listed, and the offered fix works" {
  tab = open_sample()
  expect hatched(tab) == []
  tab.type("Cut no more than", "2 cards")
  expect times(tab) == ["12.0 s", "7.0 s", "14.9 s"]
  expect hatched(tab) == ["suit", "chapel"]
  expect tab.texts(css(".panel .accuracy li")) == [
    "−⅔ is too dark: it gets 12.0 s and needs 7.6 s.",
    "−⅓ is too dark: it gets 12.0 s and needs 9.5 s.",
  ]

  // The two dodges share a card at −½.
  tab.click("Fix it with 3 cards")
  expect times(tab) == ["8.5 s", "3.5 s", "7.0 s", "14.9 s"]
  expect hatched(tab) == [] and tab.is_visible("Every area is within ¼ stop of its target.")
}

test "a wider tolerance lets a near miss through" {
  tab = open_sample()
  tab.type("Cut no more than", "1 card")
  tab.type("Tolerance", "½ stop")
  expect hatched(tab) == ["suit"] and tab.is_visible("Hatched areas miss by more than ½ stop.")
}

test "a miss that's the timer's fault asks for a longer base time" {
  tab = open_sample()
  enter(tab, "Base time in seconds", "1")
  tab.type("Timer counts in", "1 s")
  expect times(tab) == ["1 s", "0 s", "0 s", "1 s", "1 s"]
  expect hatched(tab) == ["suit", "chapel", "low sky"]
  expect tab.has_text(css(".remedy"), "use a longer base time")
}

test "a tighter tolerance finds a miss that's too light, and hatches just its cells" {
  tab = open_row([0, 6, 6, 6, 8, 6])
  tab.type("Cut no more than", "1 card")
  expect tab.is_visible("Every area is within ¼ stop of its target.")
  tab.type("Tolerance", "¹\u{2044}₁₂ stop")
  expect not tab.has_text(css(".panel .accuracy"), "Every area")
  expect tab.texts(css(".panel .accuracy li"))
    == ["+⅔ is too light: it gets 17.0 s and needs 19.0 s."]
  for drawing in ["#surface", ".work-print"] {
    path = tab.attribute(css("{drawing} .missed"), "d") else ""
    expect List.filled_by(6, x => encloses(path, F64(x) + 0.5, 0.5))
      == [false, false, false, false, true, false]
  }
}

test "a painting with too many values for eight cards asks for fewer" {
  tab = open_row([-24, -18, -12, -6, 0, 6, 12, 18, 24, 30])
  expect tab.texts(css(".remedy"))
    == ["Even 8 cards aren't enough. Paint with fewer values, or allow a wider tolerance."]
  tab.type("Cut no more than", "8 cards")
  expect times(tab).size == 9 and tab.texts(css(".panel .accuracy li")).size == 1
}

test "a burn keeps its card when a larger area is within the tolerance without one" {
  tab = open_row([0, 4, 4, 36])
  tab.type("Cut no more than", "1 card")
  tab.type("Tolerance", "⅓ stop")
  expect times(tab) == ["12.0 s", "84.0 s"]
  expect tab.is_visible("Every area is within ⅓ stop of its target.")
}

test "many values that the cards could print ask for a longer base time, and that works" {
  tab = open_row([-24, -18, -12, -8, -4, 0, 8, 12, 18, 24, 36])
  tab.type("Cut no more than", "8 cards")
  tab.type("Timer counts in", "1 s")
  expect tab.has_text(css(".remedy"), "use a longer base time")
  enter(tab, "Base time in seconds", "36")
  expect tab.is_visible("Every area is within ¼ stop of its target.")
}
