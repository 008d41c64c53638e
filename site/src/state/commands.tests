import test_tabs { css, role }
import ../helpers { open_cleared, paint, point, times }

with test_tabs

test "keys choose the paint, the brush's size and the view, and undo and redo" {
  tab = open_cleared()
  for key in ["l", "b", ".", ".", ".", ",", "]", "3"] { tab.press(key) }
  point(tab, 60.0, 40.0)
  tab.pointer_down()
  tab.pointer_up()
  expect times(tab) == ["12.0 s", "36.0 s"] and tab.value("Brush size") == "14"
  expect tab.texts(css("[aria-selected=true]")) == ["After"]
  tab.press("ctrl+z")
  expect times(tab) == ["12.0 s"]
  tab.press("ctrl+shift+z")
  expect times(tab) == ["12.0 s", "36.0 s"]
}

test "Escape, Undo or Redo in the middle of a stroke drops that stroke" {
  tab = open_cleared()
  for key in ["escape", "ctrl+z", "ctrl+shift+z"] {
    point(tab, 60.0, 40.0)
    tab.pointer_down()
    expect tab.count(css(".wet")) == 1
    tab.press(key)
    point(tab, 80.0, 40.0)
    tab.pointer_up()
    expect times(tab) == ["12.0 s"]
  }
}

test "in the middle of a stroke, Undo leaves the earlier ones, and Redo still brings one back" {
  tab = open_cleared()
  for swatch in ["Burn +1", "Burn +2"] { paint(tab, swatch, [(20.0, 20.0)]) }
  tab.click("Undo")
  tab.click("Dodge −1")
  for (key, burn) in [("ctrl+z", "12.0 s"), ("ctrl+shift+z", "36.0 s")] {
    point(tab, 60.0, 40.0)
    tab.pointer_down()
    tab.press(key)
    tab.pointer_up()
    expect times(tab) == ["12.0 s", burn]
  }
}

test "the help opens and closes" {
  tab = open_cleared()
  tab.click("Help")
  expect tab.is_visible(role(:dialog))
  tab.click("Close")
  expect not tab.is_visible(role(:dialog))
}

test "the help says how to paint with the keys" {
  tab = open_cleared()
  tab.press("?")
  for words in ["arrow keys", "Shift", "Space"] { expect tab.has_text(css(".help p"), words) }
}
