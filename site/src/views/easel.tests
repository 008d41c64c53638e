import random
import test_tabs { BrowserTab, css, role }
import ../helpers {
  gray_at, labels, look, open_cleared, open_row, paint, paths, point, rack, reading_at, sheet,
  times, wait_for_print,
}
import ../rules/outline { encloses }

with test_tabs

test "a burn darkens and a dodge lightens just where they're painted" {
  tab = open_cleared()
  expect sheet(tab) == ["Base exposure No card 12.0 s 12.0 s"]
  before = [20.0, 40.0, 100.0].map(x => gray_at(tab, x, 66.0))
  paint(tab, "Burn +1", [(10.0, 66.0), (25.0, 66.0)])
  paint(tab, "Dodge −1", [(100.0, 66.0)])
  expect times(tab) == ["6.0 s", "6.0 s", "12.0 s"]
  expect gray_at(tab, 20.0, 66.0) < before[0] - 30
  expect gray_at(tab, 40.0, 66.0) == before[1]
  expect gray_at(tab, 100.0, 66.0) > before[2] + 30
}

test "a right click paints nothing, and a stroke leaves After on but ends a rehearsal" {
  set_time_limit(120s)
  tab = open_cleared()
  tab.right_click(css("#surface"))
  expect times(tab) == ["12.0 s"] and tab.count(css(".wet")) == 0
  tab.click("After")
  paint(tab, "Burn +1", [(30.0, 40.0)])
  expect look(tab) == "After" and times(tab) == ["12.0 s", "12.0 s"]
  tab.click("Rehearse")
  expect tab.is_visible("Pause") and tab.count(role(:timer)) == 1
  point(tab, 90.0, 40.0)
  tab.pointer_down()
  tab.pointer_up()
  expect look(tab) == "Map" and tab.count(role(:timer)) == 0 and labels(tab) == ["+1", "+1"]
}

test "the lasso and the wand fill areas that a brush wouldn't reach" {
  tab = open_cleared()
  (meadow, sky) = (gray_at(tab, 25.0, 68.0), gray_at(tab, 70.0, 5.0))
  tab.click("Lasso")
  paint(tab, "Burn +2", [(5.0, 58.0), (45.0, 58.0), (45.0, 79.0), (5.0, 79.0)])
  expect gray_at(tab, 25.0, 68.0) < meadow - 40 and gray_at(tab, 70.0, 5.0) == sky
  tab.click("Wand")
  paint(tab, "Burn +2", [(50.0, 3.0)])
  expect gray_at(tab, 70.0, 5.0) < sky - 40
}

test "a stroke is one step to undo, and one that changes nothing is none" {
  tab = open_cleared()
  for _ in 0..2 {
    paint(tab, "Burn +1", [(10.0, 10.0), (30.0, 10.0), (50.0, 20.0)])
  }

  tab.click("Undo")
  expect times(tab) == ["12.0 s"]
  tab.click("Undo")
  expect times(tab).size == 5 and tab.is_disabled("Undo")
  for _ in 0..2 { tab.click("Redo") }
  expect times(tab) == ["12.0 s", "12.0 s"] and tab.is_disabled("Redo")
}

test "a stroke that's let go off the picture ends there" {
  tab = open_cleared()
  before = gray_at(tab, 20.0, 66.0)
  paint(tab, "Burn +1", [(100.0, 10.0), (140.0, 10.0)])
  point(tab, 20.0, 66.0)
  expect times(tab) == ["12.0 s", "12.0 s"] and gray_at(tab, 20.0, 66.0) == before
}

test "a second finger is ignored, and an interrupted touch leaves no paint" {
  tab = open_cleared()
  before = gray_at(tab, 20.0, 66.0)
  tab.finger_down(css("#surface"), 100.0, 10.0)
  tab.finger_down(css("#surface"), 10.0, 66.0, finger: 2)
  tab.finger_move(css("#surface"), 30.0, 66.0, finger: 2)
  tab.finger_up(finger: 2)
  wet = tab.attribute(css(".wet"), "d") else ""
  expect encloses(wet, 100.5, 10.5) and not encloses(wet, 20.5, 66.5)
  tab.cancel_touch()
  expect times(tab) == ["12.0 s"] and gray_at(tab, 20.0, 66.0) == before
  expect tab.count(css(".wet")) == 0
}

test "the keys can paint, and tabbing away drops an unfinished stroke" {
  tab = open_cleared()
  before = gray_at(tab, 40.0, 40.0)
  tab.press_in(css("#surface"), "space")
  tab.press("tab")
  expect times(tab) == ["12.0 s"]
  for key in ["space", "shift+left", "shift+left", "space", "tab"] {
    tab.press_in(css("#surface"), key)
  }

  expect gray_at(tab, 40.0, 40.0) < before - 30
}

test "pressing the pointer drops the keys' unfinished stroke, and starts its own" {
  tab = open_cleared()
  paint(tab, "Dodge −1", [(60.0, 40.0)])
  first_dab = paths(tab)
  for key in ["space", "shift+right", "shift+right"] { tab.press(key) }
  expect encloses(tab.attribute(css(".wet"), "d") else "", 75.5, 40.5)
  point(tab, 20.0, 40.0)
  tab.pointer_down()
  tab.pointer_up()
  expect rack(tab) == ["Card A 65 × 15 mm, 2 pieces on wires"]
  expect reading_at(tab, 75.5, 40.5).starts_with("Unpainted: ")
  tab.click("Undo")
  expect paths(tab) == first_dab
}

// The cells of a row of 24 that are marked as painted.
fn painted_cells(tab: BrowserTab) -> List<Int> {
  if tab.count(css("#surface .patch")) == 0 { return [] }
  path = tab.attribute(css("#surface .patch"), "d") else ""
  List.filled_by(24, x => x).filter(x => encloses(path, F64(x) + 0.5, 0.5))
}

test "whatever keys came before, a mouse or a first finger paints its own dab, and no more" {
  set_time_limit(120s)
  tab = open_row([0; 24])
  wait_for_print(tab)
  tab.type("Brush size", "3")
  keys = ["space", "space", "right", "left", "escape"]
  var rng = random.new(1)
  for round in 0..24 {
    point(tab, 5.5, 0.5)
    for _ in 0..rng.below(5) { tab.press_in(css("#surface"), keys[rng.below(keys.size)]) }
    before = painted_cells(tab)
    if round % 2 == 0 {
      point(tab, 20.5, 0.5)
      tab.pointer_down()
      tab.pointer_up()
    } else {
      tab.finger_down(css("#surface"), 20.5, 0.5)
      tab.finger_down(css("#surface"), 14.5, 0.5, finger: 2)
      tab.finger_up(finger: 2)
      tab.finger_up()
    }

    expect painted_cells(tab) == before + [19, 20, 21] and tab.count(css(".wet")) == 0
    tab.click("Undo")
    expect painted_cells(tab) == before
  }
}
