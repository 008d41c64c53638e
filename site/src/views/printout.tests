import test_tabs { BrowserTab, css }
import ../helpers { base_field, enter, open_sample, paths, pixels_per_mm }

with test_tabs

test "the printout has the times, the misses and a sheet for each card, and no controls" {
  tab = open_sample()
  expect not tab.is_visible(css(".printout")) and tab.is_visible("Brush")
  tab.type("Cut no more than", "2 cards")
  tab.set_printing(true)
  expect not tab.is_visible("Brush")
  expect tab.texts(css(".setup")) == ["Base time 12.0 s · 250 mm print · 80 mm lens at f/5.6"]
  expect tab.texts(css(".printout .time")) == ["12.0 s", "7.0 s", "14.9 s"]
  expect tab.texts(css(".printout .accuracy li")).size == 2
    and tab.is_visible(css(".printout .missed"))
  expect tab.count(css(".cutting-sheet")) == 2
  expect (tab.bounding_boxes(css(".ruler"))[0].width / pixels_per_mm).is_near(30.0, 0.05)
}

test "the hatching's legend is drawn in lines, which print when backgrounds don't" {
  tab = open_sample()
  tab.type("Cut no more than", "2 cards")
  tab.set_printing(true)
  expect tab.texts(css(".printout p:has(> .hatching)"))
    == ["Hatched areas miss by more than ¼ stop."]
  expect tab.is_visible(css(".printout .hatching path"))
  (box, stripes) = (
    tab.bounding_box(css(".printout .hatching")),
    tab.bounding_box(css(".printout .hatching path")),
  )
  expect stripes.width > 0.8 * box.width and stripes.height > 0.8 * box.height
}

test "each printed step and cutting sheet has its own card, under the settings that were entered" {
  tab = open_sample()
  enter(tab, base_field, "12.4")
  tab.type("Timer counts in", "0.5 s")
  cards = paths(tab)
  tab.set_printing(true)
  expect tab.texts(css(".setup")) == ["Base time 12.4 s · 250 mm print · 80 mm lens at f/5.6"]
  expect tab.has_text(css(".front"), "Hold the cards 40% of the way up to the lens.")
  expect cards.size == 4 and tab.count(css(".printout tbody tr:nth-child(1) path")) == 0
  for i, path in cards {
    expect tab.attribute(css(".printout tbody tr:nth-child({i + 2}) path"), "d") == path
    sheet = ".cutting-sheet:nth-child({i + 2})"
    expect tab.attribute(css("{sheet} .cut"), "d") == path
    expect tab.texts(css("{sheet} h3"))[0].starts_with("Card {["A", "B", "C", "D"][i]} ")
  }
}

test "a card's row and each of its sheets say its height" {
  tab = open_sample()
  tab.type("Height of Card A", "20%")
  tab.type("Height of Card D", "60%")
  expect tab.texts(css(".panel .height")) == ["20% up", "40% up", "40% up", "60% up"]
  tab.type("Card height", "0")
  flat = "on the paper"
  expect tab.texts(css(".panel .height")) == ["20% up", flat, flat, "60% up"]
  tab.set_printing(true)
  expect tab.texts(css(".front .height")) == ["20% up", flat, flat, "60% up"]

  // Card C takes two sheets.
  expect tab.texts(css(".cutting-sheet .height")) == ["20% up", flat, flat, flat, "60% up"]
}

// The sentences about height that are under the slider, and on paper.
fn advice(tab: BrowserTab) -> List<Text> {
  on_screen = tab.texts(css(".card-height small"))
  tab.set_printing(true)
  on_paper = tab.texts(css(".front > p:not(.setup)"))
  tab.set_printing(false)
  on_screen + on_paper
}

test "no sentence gives a card a height that it doesn't have" {
  set_time_limit(120s)
  tab = open_sample()
  by_row = "Each card's row gives its height, as a share of the way up to the lens."
  tab.type("Height of Card A", "0%")
  expect advice(tab) == [
    "The usual height is 40% of the way up to the lens. A card there is cut at 60% size, and its edge softens over 9.5 mm.",
    by_row,
  ]

  tab.type("Card height", "0")
  all_flat = "Lay the cards on the paper. They're cut full size, and leave sharp edges."
  expect advice(tab) == [all_flat, all_flat]
  tab.type("Height of Card D", "5%")
  expect advice(tab) == [
    "The usual height is on the paper. A card there is cut full size, and leaves a sharp edge.",
    by_row,
  ]
}
