import test_tabs { BrowserTab, css }
import ../helpers {
  base_field, dab, drop_upright_picture, enter, gray_at, length_field, open_cleared, open_sample,
  own_heights, paint, paths, rack, sheet, times, wait_for_print,
}
import ../rules/outline { encloses }

with test_tabs

test "each card covers the areas that have had enough light, whatever the timer" {
  tab = open_sample()
  cards = paths(tab)
  expect cards.map(path => encloses(path, 83.5, 50.5)) == [true, true, true, true]
  expect cards.map(path => encloses(path, 20.5, 50.5)) == [false, true, true, true]
  expect cards.map(path => encloses(path, 50.5, 50.5)) == [false, false, true, true]
  expect cards.map(path => encloses(path, 60.5, 18.5)) == [false, false, false, true]
  expect cards.map(path => encloses(path, 60.5, 4.5)) == [false, false, false, false]
  enter(tab, base_field, "2")
  tab.type("Timer counts in", "1 s")
  expect paths(tab) == cards
}

test "raising a card makes it smaller, and its edge softer" {
  tab = open_cleared()
  expect tab.has_text(css(".empty"), "nothing to cut")
  beside = gray_at(tab, 27.0, 66.0)
  enter(tab, length_field, "240")
  tab.type("Card height", "0")
  paint(tab, "Dodge −2", [(20.0, 66.0)])
  expect rack(tab) == ["Card A 24 × 24 mm, 1 piece on a wire"]
  expect gray_at(tab, 27.0, 66.0) == beside

  tab.type("Card height", "50")
  tab.type("Lens", "105 mm")
  tab.type("Aperture", "f/8")
  expect rack(tab) == ["Card A 12 × 12 mm, 1 piece on a wire"]
  expect tab.has_text(css(".card-height"), "cut at 50% size, and their edges soften over 13.1 mm.")
  expect gray_at(tab, 27.0, 66.0) > beside + 10
}

test "a softer edge gives a card a wider margin, and a new print length keeps the rest" {
  tab = open_cleared()
  paint(tab, "Burn +1", [(60.0, 40.0)])
  tab.type("Card height", "50")
  tab.type("Lens", "150 mm")
  tab.type("Aperture", "f/4")
  enter(tab, length_field, "240")

  // Light leaks 18.75 mm, or under 10 cells, so the margin is 12 cells of 1 mm each.
  expect rack(tab) == ["Card A 144 × 104 mm"]
}

test "a card that falls into pieces says how many, and how many are on wires" {
  set_time_limit(120s)
  tab = open_sample()
  expect tab.texts(css(".rack li p")) == [
    "10 × 42 mm, 1 piece on a wire",
    "94 × 42 mm, 2 pieces on wires",
    "165 × 65 mm",
    "165 × 91 mm",
  ]
  tab.click("Clear the painting")
  for place in [(1.0, 40.0), (119.0, 40.0), (60.0, 1.0)] { paint(tab, "Dodge −1", [place]) }
  expect rack(tab) == ["Card A 165 × 65 mm, 3 pieces, 2 on wires"]
  paint(tab, "Dodge −1", [(60.0, 40.0)])
  expect rack(tab) == ["Card A 165 × 65 mm, 4 pieces, 3 on wires"]
  tab.set_printing(true)
  expect tab.texts(css(".cutting-sheet h3")) == ["Card A 165 × 65 mm, 4 pieces, 3 on wires"]
}

test "each card is cut for its own height, whatever the usual one, and a reload changes nothing" {
  set_time_limit(120s)
  tab = open_sample()
  tab.type("Height of Card A", "20%")
  tab.type("Height of Card D", "60%")
  expect rack(tab) == [
    "Card A 13 × 56 mm, 1 piece on a wire",
    "Card B 94 × 42 mm, 2 pieces on wires",
    "Card C 165 × 65 mm",
    "Card D 113 × 63 mm",
  ]
  expect times(tab) == ["7.6 s", "1.9 s", "2.5 s", "7.0 s", "14.9 s"]

  tab.type("Card height", "0")
  for _ in 0..2 {
    expect own_heights(tab) == ["20%", "Usual", "Usual", "60%"]
    expect rack(tab) == [
      "Card A 13 × 56 mm, 1 piece on a wire",
      "Card B 156 × 70 mm, 2 pieces on wires",
      "Card C 275 × 108 mm",
      "Card D 113 × 63 mm",
    ]
    tab.reload()
  }
}

// Which cells each card covers, of every seventh one.
fn covered(tab: BrowserTab) -> List<List<Bool>> {
  paths(tab).map(
    path => List.filled_by(
      120 * 80 / 7,
      i => encloses(path, F64(i * 7 % 120) + 0.5, F64(i * 7 / 120) + 0.5),
    )
  )
}

test "heights never change a time, or which cells a card covers" {
  set_time_limit(120s)
  tab = open_sample()
  (steps, cells) = (times(tab), covered(tab))
  for (letter, height) in [("A", "70%"), ("B", "70%"), ("C", "0%"), ("D", "5%")] {
    tab.type("Height of Card {letter}", height)
  }

  expect times(tab) == steps and covered(tab) == cells
  tab.click("Lower the cards")
  expect times(tab) == steps and covered(tab) == cells
}

test "a card's own height softens its edge in the preview, and no other card's" {
  tab = open_cleared()
  tab.type("Card height", "0")
  dab(tab, "Dodge −2", 12, 20.0, 66.0)
  dab(tab, "Burn +2", 12, 100.0, 66.0)
  (by_dodge, by_burn) = (gray_at(tab, 28.0, 66.0), gray_at(tab, 108.0, 66.0))
  tab.type("Height of Card A", "70%")
  expect gray_at(tab, 28.0, 66.0) > by_dodge + 10 and gray_at(tab, 108.0, 66.0) == by_burn
  tab.type("Height of Card A", "Usual")
  tab.type("Height of Card B", "70%")
  expect gray_at(tab, 28.0, 66.0) == by_dodge and gray_at(tab, 108.0, 66.0) < by_burn - 10
}

test "an own height is remembered while no card has its purpose, and Sample drops it without asking" {
  tab = open_sample()
  tab.type("Height of Card A", "20%")
  tab.type("Cut no more than", "2 cards")
  expect own_heights(tab) == ["Usual", "Usual"]
  tab.type("Cut no more than", "4 cards")
  expect own_heights(tab) == ["20%", "Usual", "Usual", "Usual"]
  tab.click("Sample")
  expect not tab.is_visible(css("dialog"))
  expect own_heights(tab) == ["Usual", "Usual", "Usual", "Usual"]
  tab.click("Undo")
  expect own_heights(tab) == ["20%", "Usual", "Usual", "Usual"]
}

test "a step that's skipped keeps its own height, and can be given one" {
  tab = open_sample()
  tab.type("Height of Card A", "20%")
  enter(tab, base_field, "1")
  tab.type("Timer counts in", "1 s")
  tab.type("Height of Card B", "0%")
  expect sheet(tab)[1] == "Card A Too short, so skip it, 20% up 0 s 1 s"
  expect times(tab)[1..3] == ["0 s", "0 s"] and own_heights(tab) == ["20%", "0%", "Usual", "Usual"]
  enter(tab, base_field, "12")
  expect own_heights(tab) == ["20%", "0%", "Usual", "Usual"]
}

test "each change of an own height is one step to undo, by the keys too" {
  tab = open_sample()
  picks = ["Usual", "0%", "40%", "70%", "Usual"]
  for choice in picks[1..] { tab.type("Height of Card C", choice) }
  for choice in reverse picks[..4] {
    tab.press_in("Height of Card C", "ctrl+z")
    expect own_heights(tab) == ["Usual", "Usual", choice, "Usual"]
  }

  expect tab.is_disabled("Undo")
  tab.click("Redo")
  expect own_heights(tab)[2] == "0%"
}

test "Clear and a new picture drop own heights without asking, and Undo brings them back" {
  set_time_limit(120s)
  tab = open_sample()
  tab.type("Height of Card A", "20%")
  if each(true, false) { tab.click("Clear the painting") } else { drop_upright_picture(tab) }
  dab(tab, "Dodge −⅔", 12, 40.0, 40.0)
  expect own_heights(tab) == ["Usual"]
  for _ in 0..2 { tab.click("Undo") }
  wait_for_print(tab)
  expect own_heights(tab) == ["20%", "Usual", "Usual", "Usual"]
}

test "an own height outlasts the eraser, and Clear can then still drop it" {
  set_time_limit(120s)
  tab = open_cleared()
  dab(tab, "Burn +1", 12, 40.0, 40.0)
  tab.type("Height of Card A", "60%")
  dab(tab, "Erase to 0", 20, 40.0, 40.0)
  dab(tab, "Burn +1", 12, 80.0, 40.0)
  expect own_heights(tab) == ["60%"]
  tab.click("Undo")
  tab.click("Clear the painting")
  expect tab.is_disabled("Clear the painting")
  dab(tab, "Burn +1", 12, 80.0, 40.0)
  expect own_heights(tab) == ["Usual"]
}
