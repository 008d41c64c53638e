import test_tabs { BrowserTab, css, role }
import ../helpers {
  base_field, enter, length_field, look, open_cleared, open_sample, paint, point, reading, times,
}

with test_tabs

test "keys choose the paint, the brush's size and the view, and undo and redo" {
  tab = open_cleared()
  for key in ["l", "b", ".", ".", ".", ",", "]", "3"] { tab.press(key) }
  point(tab, 60.0, 40.0)
  tab.pointer_down()
  tab.pointer_up()
  expect times(tab) == ["12.0 s", "36.0 s"] and tab.value("Brush size") == "14"
  expect look(tab) == "After"
  tab.press("ctrl+z")
  expect times(tab) == ["12.0 s"]
  tab.press("ctrl+shift+z")
  expect times(tab) == ["12.0 s", "36.0 s"]
}

fn press_times(tab: BrowserTab, key: Str, count: Int) {
  for _ in 0..count { tab.press(key) }
}

fn chosen_paint(tab: BrowserTab) -> List<Text> { tab.texts(css(".strip [aria-pressed=true] b")) }

test "the keys stop at the ends of the sizes and of the paints, and each tool has its hint" {
  set_time_limit(120s)
  tab = open_sample()
  for (key, count, size) in [("]", 20, "40"), ("[", 20, "3"), ("]", 1, "5")] {
    press_times(tab, key, count)
    expect tab.value("Brush size") == size
  }

  press_times(tab, ".", 10)
  expect chosen_paint(tab) == ["+3"]
  press_times(tab, ",", 20)
  expect chosen_paint(tab) == ["−2"] and tab.is_enabled("Brush size")
  tab.press("w")
  expect tab.is_disabled("Brush size")
  expect reading(tab) == "Press on an area to fill its similar tones. Drag to take in more."
  tab.press("l")
  expect reading(tab) == "Draw around an area, and it fills with the change that you picked."
}

test "a view's key switches the view while a list has the focus, and leaves the list alone" {
  set_time_limit(120s)
  tab = open_sample()
  tab.type("Cut no more than", "5 cards")
  for key in ["3", "7"] {
    tab.press_in("Cut no more than", key)
    expect look(tab) == "After" and tab.value("Cut no more than") == "5"
    expect times(tab) == ["7.6 s", "1.9 s", "2.5 s", "7.0 s", "14.9 s"]
  }

  tab.press("down")
  expect tab.value("Cut no more than") == "6"
  tab.type("Height of Card A", "10%")
  tab.press_in("Height of Card A", "2")
  expect look(tab) == "Before" and tab.value("Height of Card A") == "10"
  tab.type("Lens", "50 mm")
  tab.press_in("Lens", "1")
  expect look(tab) == "Map" and tab.value("Lens") == "mm50"
  enter(tab, base_field, "14")
  enter(tab, length_field, "342")
  expect look(tab) == "Map" and tab.value(base_field) == "14.0"
  expect tab.value(length_field) == "342"
}

test "with any list in focus, no digit changes what's saved, and 1 to 4 switch the view" {
  set_time_limit(120s)
  tab = open_cleared()
  paint(tab, "Burn +1", [(60.0, 40.0)])
  tab.type("Tolerance", "½ stop")
  saved = ["settings", "work"].map(key => tab.stored(:unsent, key))

  // Tab goes through every control after the base time, so a list that's added later is tried too.
  tab.focus(base_field)
  var lists = 0
  for _ in 0..tab.count(css(":is(select, input, button, [tabindex])")) {
    tab.press("tab")
    if tab.count(css("select:focus")) == 0 { continue }
    lists += 1
    for (digits, shown) in [
      ("4", "Rehearse"), ("350", "After"), ("267", "Before"), ("189", "Map"),
    ] {
      for digit in digits.chars {
        tab.press("{digit}")
        expect ["settings", "work"].map(key => tab.stored(:unsent, key)) == saved
      }

      expect look(tab) == shown
    }

    if lists == tab.count(css("select")) { break }
  }

  expect lists == tab.count(css("select"))
}

test "a digit still chooses from a list that's open" {
  tab = open_sample()
  tab.click("Cut no more than")
  for key in ["3", "enter"] { tab.press(key) }
  expect look(tab) == "Map" and tab.value("Cut no more than") == "3"
}

test "Escape, Undo or Redo in the middle of a stroke drops that stroke" {
  tab = open_cleared()
  for key in ["escape", "ctrl+z", "ctrl+shift+z"] {
    point(tab, 60.0, 40.0)
    tab.pointer_down()
    expect tab.count(css(".wet")) == 1
    tab.press(key)
    point(tab, 80.0, 40.0)
    tab.pointer_up()
    expect times(tab) == ["12.0 s"]
  }
}

test "in the middle of a stroke, Undo leaves the earlier ones, and Redo still brings one back" {
  tab = open_cleared()
  for swatch in ["Burn +1", "Burn +2"] { paint(tab, swatch, [(20.0, 20.0)]) }
  tab.click("Undo")
  tab.click("Dodge −1")
  for (key, burn) in [("ctrl+z", "12.0 s"), ("ctrl+shift+z", "36.0 s")] {
    point(tab, 60.0, 40.0)
    tab.pointer_down()
    tab.press(key)
    tab.pointer_up()
    expect times(tab) == ["12.0 s", burn]
  }
}

test "the help opens and closes" {
  tab = open_cleared()
  tab.click("Help")
  expect tab.is_visible(role(:dialog))
  tab.click("Close")
  expect not tab.is_visible(role(:dialog))
}

test "the help says how to paint with the keys" {
  tab = open_cleared()
  tab.press("?")
  for words in ["arrow keys", "Shift", "Space"] { expect tab.has_text(css(".help p"), words) }
}
