import test_tabs { BoundingBox, BrowserTab, css }
import ../helpers {
  drop_upright_picture, enter, length_field, open_cleared, open_sample, paint, pixels_per_mm,
}

with test_tabs

// Where the matches are on a cutting sheet, in millimeters from its template's top left corner.
fn measure(tab: BrowserTab, sheet: Int, part: Str) -> List<BoundingBox> {
  template = ".cutting-sheet:nth-child({sheet + 2}) .template"
  paper = tab.bounding_box(css(template))
  tab.bounding_boxes(css("{template} {part}")).map(box => BoundingBox {
    x: (box.x - paper.x) / pixels_per_mm,
    y: (box.y - paper.y) / pixels_per_mm,
    width: box.width / pixels_per_mm,
    height: box.height / pixels_per_mm,
  })
}

fn is_whole(box: BoundingBox) -> Bool {
  0.0 <= box.x <= 180.0 - box.width and 0.0 <= box.y <= 204.0 - box.height
}

test "each of the sample's sheets shows its card and the picture's dashed edge whole" {
  tab = open_sample()
  tab.set_printing(true)
  expect tab.count(css(".cutting-sheet")) == 4
  for sheet in 0..4 {
    dashes = measure(tab, sheet, "rect")[0]
    expect dashes.width.is_near(150.0, 0.1) and dashes.height.is_near(100.0, 0.1)
    expect is_whole(dashes) and is_whole(measure(tab, sheet, ".cut")[0])
  }
}

test "a card with its own height has its sheet drawn to its own scale" {
  tab = open_sample()
  tab.type("Height of Card A", "20%")
  tab.type("Height of Card D", "60%")
  tab.set_printing(true)
  expect tab.texts(css(".cutting-sheet h3")).last() == "Card D 113 × 63 mm"
  expect tab.count(css(".cutting-sheet")) == 4
  for sheet, (dashes, cut) in [(200.0, 13.0), (150.0, 94.0), (150.0, 165.0), (100.0, 113.0)] {
    expect measure(tab, sheet, "rect")[0].width.is_near(dashes, 0.1)
    expect measure(tab, sheet, ".cut")[0].width.is_near(cut, 0.6)
    expect is_whole(measure(tab, sheet, ".cut")[0])
  }
}

// Whether the first sheet is gray this far in from the left dashes and down from the top ones. The
// browser says what's under the pointer, so it doesn't matter how the outline got there.
fn is_gray(tab: BrowserTab, across: F64, down: F64) -> Bool {
  dashes = measure(tab, 0, "rect")[0]
  tab.point_at(css(".template"), dashes.x + across - F64(bleed), dashes.y + down - F64(bleed))
  tab.count(css(".cut:hover")) == 1
}

test "a printed outline lies the same way round as the painting" {
  tab = open_cleared()
  tab.click("Lasso")
  paint(tab, "Dodge −1", [(20.0, 20.0), (80.0, 20.0), (20.0, 60.0)])
  tab.set_printing(true)
  (cut, dashes) = (measure(tab, 0, ".cut")[0], measure(tab, 0, "rect")[0])
  expect (cut.x - dashes.x).is_near(25.0, 0.5) and (cut.y - dashes.y).is_near(25.0, 0.5)
  expect is_gray(tab, 35.0, 60.0) and not is_gray(tab, 90.0, 60.0)
  expect is_gray(tab, 28.0, 28.0) and is_gray(tab, 85.0, 28.0)
}

test "the dashes have an upright picture's shape, and follow the card's scale" {
  tab = open_sample()
  drop_upright_picture(tab)
  tab.type("Card height", "70")
  paint(tab, "Dodge −1", [(20.0, 100.0)])
  tab.set_printing(true)

  // A cell is 0.625 mm on this card, and the dab starts 14 cells in and 94 down.
  (cut, dashes) = (measure(tab, 0, ".cut")[0], measure(tab, 0, "rect")[0])
  expect dashes.width.is_near(50.0, 0.1) and dashes.height.is_near(75.0, 0.1)
  expect (cut.x - dashes.x).is_near(8.75, 0.2) and (cut.y - dashes.y).is_near(58.75, 0.2)
}

// Where a sheet's outline starts, as measured from the cross in one of its corners.
fn outline_from_cross(tab: BrowserTab, sheet: Int, is_right: Bool, is_low: Bool) -> (F64, F64) {
  [cross] = measure(tab, sheet, "> path")
      .filter(it => is_whole(it) and (it.x > 90.0) == is_right and (it.y > 102.0) == is_low)
    else panic("a sheet has one whole cross in each corner")
  cut = measure(tab, sheet, ".cut")[0]
  (cut.x - cross.x - cross.width / 2.0, cut.y - cross.y - cross.height / 2.0)
}

fn coincide(a: (F64, F64), b: (F64, F64)) -> Bool {
  a.0.is_near(b.0, 0.5) and a.1.is_near(b.1, 0.5)
}

test "sheets that are joined at their crosses give the true outline" {
  tab = open_cleared()
  paint(tab, "Burn +1", [(60.0, 40.0)])
  tab.type("Card height", "0")
  enter(tab, length_field, "300")
  tab.set_printing(true)
  expect tab.texts(css(".cutting-sheet h3")) == List<Text>.filled(4, "Card A 330 × 230 mm")
  for sheet in 0..4 {
    cut = measure(tab, sheet, ".cut")[0]
    expect cut.width.is_near(330.0, 0.5) and cut.height.is_near(230.0, 0.5)
  }

  // Neighbors share two crosses.
  for is_second in [false, true] {
    for (left, right) in [(0, 1), (2, 3)] {
      expect coincide(
        outline_from_cross(tab, left, true, is_second),
        outline_from_cross(tab, right, false, is_second),
      )
    }

    for (upper, lower) in [(0, 2), (1, 3)] {
      expect coincide(
        outline_from_cross(tab, upper, is_second, true),
        outline_from_cross(tab, lower, is_second, false),
      )
    }
  }
}

test "an outline is printed at the size that casts the painted shadow" {
  tab = open_cleared()
  tab.click("Lasso")
  paint(tab, "Dodge −1", [(70.0, 10.0), (110.0, 10.0), (110.0, 30.0), (70.0, 30.0)])
  tab.set_printing(true)

  // That's a third of a 250 mm print, and the card is cut at 60% of it.
  (cut, sheet) = (tab.bounding_box(css(".cut")), tab.bounding_box(css(".template")))
  expect (cut.width / pixels_per_mm).is_near(50.0, 1.0)
  expect (cut.height / pixels_per_mm).is_near(25.0, 1.0)

  // The whole picture is in the middle of the sheet, and the card's middle is 30 cells to the right
  // of that and 20 above it.
  expect (cut.x + cut.width / 2.0).is_near(sheet.x + sheet.width / 2.0 + 37.5 * pixels_per_mm, 1.0)
  expect (cut.y + cut.height / 2.0).is_near(
    sheet.y + sheet.height / 2.0 - 25.0 * pixels_per_mm,
    1.0,
  )
}

test "a card that's larger than a sheet is spread over several" {
  tab = open_cleared()
  paint(tab, "Burn +1", [(60.0, 40.0)])
  tab.type("Card height", "0")
  tab.set_printing(true)
  expect tab.texts(css(".cutting-sheet h3")) == ["Card A 275 × 192 mm", "Card A 275 × 192 mm"]
  expect tab.texts(css(".tile"))[1] == "Sheet 2 of 2: row 1, column 2. Join them at the crosses."
}

test "the sheets of a large card each show their own part of it" {
  tab = open_cleared()
  paint(tab, "Burn +1", [(60.0, 40.0)])
  tab.type("Card height", "0")
  enter(tab, length_field, "300")
  tab.set_printing(true)

  // The card is 330 × 230 mm, in the middle of four tiles of 172 × 196 that have 4 mm of bleed.
  corners = [(11.0, 85.0), (-161.0, 85.0), (11.0, -111.0), (-161.0, -111.0)]
  (cuts, sheets) = (tab.bounding_boxes(css(".cut")), tab.bounding_boxes(css(".template")))
  expect cuts.size == corners.size
  for i, (left, top) in corners {
    expect ((cuts[i].x - sheets[i].x) / pixels_per_mm).is_near(left, 0.5)
    expect ((cuts[i].y - sheets[i].y) / pixels_per_mm).is_near(top, 0.5)
  }
}
