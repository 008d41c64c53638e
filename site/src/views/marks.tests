import test_tabs { BrowserTab, css }
import ../helpers { all_clear, faults, gray_at, labels, open_cleared, open_sample, paint, times }
import ../rules/outline { encloses }

with test_tabs

test "the map outlines and labels what was painted" {
  tab = open_cleared()
  paint(tab, "Dodge −½", [(30.5, 20.5)])
  expect labels(tab) == ["−½"]
  expect tab.attribute(css("#surface .level"), "x") == "30.5"
  path = tab.attribute(css("#surface .patch"), "d") else ""
  expect encloses(path, 35.5, 20.5) and not encloses(path, 37.5, 20.5)
}

test "a band that's two cells thick is unlabeled and too narrow, and one of three is neither" {
  tab = open_cleared()
  tab.click("Lasso")
  paint(tab, "Burn +1", [(10.0, 40.0), (110.0, 40.0), (110.0, 42.0), (10.0, 42.0)])
  expect times(tab) == ["12.0 s", "12.0 s"] and labels(tab) == []
  expect faults(tab) == ["+1 is too narrow: it gets 17.7 s and needs 24.0 s."]
  paint(tab, "Burn +1", [(10.0, 40.0), (110.0, 40.0), (110.0, 43.0), (10.0, 43.0)])
  expect labels(tab) == ["+1"] and tab.is_visible(all_clear)
}

// How far it is from the map's one area to its label, in cells. It's negative if they overlap.
fn gap_to_label(tab: BrowserTab, map: Str) -> F64 {
  (area, tag) = (tab.bounding_box(css("{map} .patch")), tab.bounding_box(css("{map} .tag")))
  across = max(area.x - tag.x - tag.width, tag.x - area.x - area.width)
  down = max(area.y - tag.y - tag.height, tag.y - area.y - area.height)
  max(across, down) / tab.bounding_box(css(map)).width * 120.0
}

test "a face's label is beside it, on the screen, on a phone and on paper" {
  tab = open_cleared()
  tab.type("Brush size", "4")
  paint(tab, "Dodge −1", [(77.0, 35.0)])
  expect labels(tab) == ["−1"] and 0.0 < gap_to_label(tab, "#surface") < 1.0
  tab.resize(360, 740)
  expect 0.0 < gap_to_label(tab, "#surface") < 1.0
  tab.resize(1280, 800)
  tab.set_printing(true)
  expect 0.0 < gap_to_label(tab, ".work-print") < 1.0
}

fn draw_down(tab: BrowserTab, swatch: Str, size: Int, x: F64) {
  tab.type("Brush size", "{size}")
  paint(tab, swatch, [(x, 1.0), (x, 79.0)])
}

type Medium = desk | phone | paper

// Returns the selector of the map that then shows.
fn show_on(tab: BrowserTab, medium: Medium) -> Text {
  tab.resize(if medium is :phone { 360 } else { 1280 }, 800)
  tab.set_printing(medium is :paper)
  if medium is :paper { ".work-print svg" } else { "#surface" }
}

test "the label of a burn down the picture's side is whole, on a desk, on a phone and on paper" {
  set_time_limit(120s)
  size = each(12, 8)
  tab = open_cleared()
  draw_down(tab, "Burn +1½", size, 0.2)
  expect times(tab) == ["12.0 s", "21.9 s"]
  draw_down(tab, "Burn +2½", size, 119.8)
  expect times(tab) == ["12.0 s", "21.9 s", "34.0 s"]
  for medium in Medium.all {
    map = show_on(tab, medium)
    expect tab.texts(css("{map} .level")) == ["+1½", "+2½"]
    picture = tab.bounding_box(css(map))
    for tag in tab.bounding_boxes(css("{map} .tag")) {
      expect picture.x - 0.1 <= tag.x and tag.x + tag.width <= picture.x + picture.width + 0.1
    }
  }
}

test "the labels of a graded burn are each on their own band, and none overlaps another" {
  set_time_limit(120s)
  tab = open_cleared()
  for (swatch, x) in [("Burn +⅓", 40.0), ("Burn +⅔", 46.0), ("Burn +1", 52.0), ("Burn +1½", 58.0)] {
    draw_down(tab, swatch, 20, x)
  }

  expect times(tab) == ["12.0 s", "3.1 s", "3.9 s", "5.0 s", "9.9 s"]
  borders = [30.0, 36.0, 42.0, 48.0, 68.0]
  for medium in Medium.all {
    map = show_on(tab, medium)
    expect tab.texts(css("{map} .level")) == ["+⅓", "+⅔", "+1", "+1½"]
    (picture, tags) = (tab.bounding_box(css(map)), tab.bounding_boxes(css("{map} .tag")))
    for i, tag in tags {
      middle = (tag.x + tag.width / 2.0 - picture.x) / picture.width * 120.0
      expect borders[i] < middle < borders[i + 1]
      expect not tags[..i].any(earlier => earlier.overlaps(tag))
    }
  }
}

test "the print can be seen without its marks, or as it was before" {
  tab = open_sample()
  burned = gray_at(tab, 50.0, 2.0)
  tab.click("After")
  expect tab.count(css("#surface .level")) == 0 and gray_at(tab, 50.0, 2.0) == burned
  tab.click("Before")
  expect gray_at(tab, 50.0, 2.0) > burned + 50
  paint(tab, "Burn +3", [(60.0, 30.0)])
  expect labels(tab).has("+3")
}
