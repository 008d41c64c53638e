import test_tabs { css }
import ../helpers { enter, open_cleared, open_sample, paint }

with test_tabs

const pixels_per_mm = 96.0 / 25.4

test "the printout has the times, the misses and a sheet for each card, and no controls" {
  tab = open_sample()
  expect not tab.is_visible(css(".printout")) and tab.is_visible("Brush")
  tab.type("Cut no more than", "2 cards")
  tab.set_printing(true)
  expect not tab.is_visible("Brush")
  expect tab.texts(css(".setup")) == ["Base time 12.0 s · 250 mm print · 80 mm lens at f/5.6"]
  expect tab.texts(css(".printout .time")) == ["12.0 s", "7.0 s", "14.9 s"]
  expect tab.texts(css(".printout .accuracy li")).size == 2
    and tab.is_visible(css(".printout .missed"))
  expect tab.count(css(".cutting-sheet")) == 2
  expect (tab.bounding_boxes(css(".ruler"))[0].width / pixels_per_mm).is_near(30.0, 0.05)
}

test "an outline is printed at the size that casts the painted shadow" {
  tab = open_cleared()
  tab.click("Lasso")
  paint(tab, "Dodge −1", [(70.0, 10.0), (110.0, 10.0), (110.0, 30.0), (70.0, 30.0)])
  tab.set_printing(true)

  // That's a third of a 250 mm print, and the card is cut at 60% of it.
  (cut, sheet) = (tab.bounding_box(css(".cut")), tab.bounding_box(css(".template")))
  expect (cut.width / pixels_per_mm).is_near(50.0, 1.0)
  expect (cut.height / pixels_per_mm).is_near(25.0, 1.0)
  expect (cut.x + cut.width / 2.0).is_near(sheet.x + sheet.width / 2.0, 1.0)
  expect (cut.y + cut.height / 2.0).is_near(sheet.y + sheet.height / 2.0, 1.0)
}

test "a card that's larger than a sheet is spread over several" {
  tab = open_cleared()
  paint(tab, "Burn +1", [(60.0, 40.0)])
  tab.type("Card height", "0")
  tab.set_printing(true)
  expect tab.texts(css(".cutting-sheet h3")) == ["Card A 275 × 192 mm", "Card A 275 × 192 mm"]
  expect tab.texts(css(".tile"))[1] == "Sheet 2 of 2: row 1, column 2. Join them at the crosses."
}
