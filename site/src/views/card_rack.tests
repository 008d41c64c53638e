import test_tabs { css }
import ../helpers { enter, gray_at, open_cleared, open_sample, paint, paths }
import ../rules/outline { encloses }

with test_tabs

test "each card covers the areas that have had enough light, whatever the timer" {
  tab = open_sample()
  cards = paths(tab)
  expect cards.map(path => encloses(path, 83.5, 50.5)) == [true, true, true, true]
  expect cards.map(path => encloses(path, 20.5, 50.5)) == [false, true, true, true]
  expect cards.map(path => encloses(path, 50.5, 50.5)) == [false, false, true, true]
  expect cards.map(path => encloses(path, 60.5, 18.5)) == [false, false, false, true]
  expect cards.map(path => encloses(path, 60.5, 4.5)) == [false, false, false, false]
  enter(tab, "Base time in seconds", "2")
  tab.type("Timer counts in", "1 s")
  expect paths(tab) == cards
}

test "raising a card makes it smaller, and its edge softer" {
  tab = open_cleared()
  expect tab.has_text(css(".empty"), "nothing to cut")
  beside = gray_at(tab, 27.0, 66.0)
  enter(tab, "Long side of the print in mm", "240")
  tab.type("Card height", "0")
  paint(tab, "Dodge −2", [(20.0, 66.0)])
  expect tab.texts(css(".rack li")) == ["Card A 24 × 24 mm, 1 piece on a wire"]
  expect gray_at(tab, 27.0, 66.0) == beside

  tab.type("Card height", "50")
  tab.type("Lens", "105 mm")
  tab.type("Aperture", "f/8")
  expect tab.texts(css(".rack li")) == ["Card A 12 × 12 mm, 1 piece on a wire"]
  expect tab.has_text(css(".card-height"), "cut at 50% size, and their edges soften over 13.1 mm.")
  expect gray_at(tab, 27.0, 66.0) > beside + 10
}

test "a softer edge gives a card a wider margin, and a new print length keeps the rest" {
  tab = open_cleared()
  paint(tab, "Burn +1", [(60.0, 40.0)])
  tab.type("Card height", "50")
  tab.type("Lens", "150 mm")
  tab.type("Aperture", "f/4")
  enter(tab, "Long side of the print in mm", "240")

  // Light leaks 18.75 mm, or under 10 cells, so the margin is 12 cells of 1 mm each.
  expect tab.texts(css(".rack li")) == ["Card A 144 × 104 mm"]
}

test "a card that falls into pieces says how many, and how many are on wires" {
  set_time_limit(120s)
  tab = open_sample()
  expect tab.texts(css(".rack li p")) == [
    "10 × 42 mm, 1 piece on a wire",
    "94 × 42 mm, 2 pieces on wires",
    "165 × 65 mm",
    "165 × 91 mm",
  ]
  tab.click("Clear the painting")
  for place in [(1.0, 40.0), (119.0, 40.0), (60.0, 1.0)] { paint(tab, "Dodge −1", [place]) }
  expect tab.texts(css(".rack li")) == ["Card A 165 × 65 mm, 3 pieces, 2 on wires"]
  paint(tab, "Dodge −1", [(60.0, 40.0)])
  expect tab.texts(css(".rack li")) == ["Card A 165 × 65 mm, 4 pieces, 3 on wires"]
  tab.set_printing(true)
  expect tab.texts(css(".cutting-sheet h3")) == ["Card A 165 × 65 mm, 4 pieces, 3 on wires"]
}
