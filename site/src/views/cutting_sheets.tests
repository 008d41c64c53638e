import test_tabs { BoundingBox, BrowserTab, css }
import ../helpers { open_sample, pixels_per_mm }

with test_tabs

// Where the matches are on a cutting sheet, in millimeters from its template's top left corner.
fn measure(tab: BrowserTab, sheet: Int, part: Str) -> List<BoundingBox> {
  template = ".cutting-sheet:nth-child({sheet + 2}) .template"
  paper = tab.bounding_box(css(template))
  tab.bounding_boxes(css("{template} {part}")).map(box => BoundingBox {
    x: (box.x - paper.x) / pixels_per_mm,
    y: (box.y - paper.y) / pixels_per_mm,
    width: box.width / pixels_per_mm,
    height: box.height / pixels_per_mm,
  })
}

fn is_whole(box: BoundingBox) -> Bool {
  0.0 <= box.x <= 180.0 - box.width and 0.0 <= box.y <= 204.0 - box.height
}

test "each of the sample's sheets shows its card and the picture's dashed edge whole" {
  tab = open_sample()
  tab.set_printing(true)
  expect tab.count(css(".cutting-sheet")) == 4
  for sheet in 0..4 {
    dashes = measure(tab, sheet, "rect")[0]
    expect dashes.width.is_near(150.0, 0.1) and dashes.height.is_near(100.0, 0.1)
    expect is_whole(dashes) and is_whole(measure(tab, sheet, ".cut")[0])
  }
}
