import test_tabs { becomes_true, css, open_blank_tab, role }
import ../helpers {
  base_field, drop_upright_picture, enter, gray_at, open_cleared, open_sample, own_heights, paint,
  saved_work, times, wait_for_upright,
}

with test_tabs

test "the picture, the painting and the settings outlast a reload" {
  tab = open_sample()
  drop_upright_picture(tab)
  paint(tab, "Burn +2", [(20.0, 20.0)])
  enter(tab, base_field, "5")
  tab.reload()
  wait_for_upright(tab)
  expect times(tab) == ["5.0 s", "15.0 s"] and gray_at(tab, 90.0, 150.0) == 100
}

test "the painting and the settings outlast a browser that's killed" {
  tab = open_cleared()
  paint(tab, "Burn +2", [(20.0, 20.0)])
  enter(tab, base_field, "5")

  // No step kills the browser, so this takes away what it needn't have written to the disk yet.
  for key in tab.stored_keys(:local) { tab.store(:local, key, none, is_heard: false) }
  tab.reload()
  expect times(tab) == ["5.0 s", "15.0 s"]
}

test "what an earlier version saved is opened, and can be changed without losing the rest" {
  tab = open_blank_tab()
  tab.store(:local, "work", saved_work(2, 1, [0, 12]))
  tab.store(:local, "settings", `{"timer":{"base":70}}`)
  tab.visit("/")
  expect times(tab) == ["7.0 s", "7.0 s"] and own_heights(tab) == ["Usual"]
  tab.type("Timer counts in", "1 s")
  tab.click("Clear the painting")
  tab.click("Replace")
  tab.click("Undo")
  expect times(tab) == ["7 s", "7 s"]
  tab.click("Redo")
  tab.reload()
  expect times(tab) == ["7 s"]
}

test "two tabs paint on one print, and neither can undo the other's work" {
  set_time_limit(120s)
  first = open_cleared()
  second = open_sample()
  first.press_in(css("#surface"), "space")
  paint(second, "Dodge −1", [(20.0, 20.0)])
  expect times(first) == ["6.0 s", "6.0 s"] and first.is_disabled("Undo")
  paint(first, "Burn +1", [(90.0, 20.0)])
  expect times(second) == ["6.0 s", "6.0 s", "12.0 s"] and second.is_disabled("Undo")
}

test "two tabs share own heights, and neither drops or undoes the other's" {
  set_time_limit(120s)
  (first, second) = (open_sample(), open_sample())
  first.type("Height of Card A", "20%")
  second.type("Height of Card D", "60%")
  expect own_heights(first) == ["20%", "Usual", "Usual", "60%"] and first.is_disabled("Undo")
}

test "painting goes on when nothing can be saved, and the page says so" {
  tab = open_cleared()
  tab.set_storage_full(true)
  paint(tab, "Burn +1", [(20.0, 20.0)])
  enter(tab, base_field, "5")
  tab.type("Timer counts in", "1 s")
  expect times(tab) == ["5 s", "5 s"]
  expect tab.has_text(css("body"), "couldn't be saved")
}

test "a saved painting of the wrong size gives way to the sample" {
  tab = open_cleared()
  tab.store(:unsent, "work", saved_work(2, 2, [0]))
  tab.reload()
  expect times(tab).size == 5
}

test "saved own heights are read by purpose, and one that can't be chosen gives way to the sample" {
  tab = open_cleared()
  unread: List<Text> = List.filled(4, "Usual")
  for (height, shown) in [(70, ["Usual", "70%"]), (75, unread), (42, unread)] {
    tab.store(:unsent, "work", saved_work(3, 1, [-12, 0, 12], heights: "[[12,{height}],[6,10]]"))
    tab.reload()
    expect own_heights(tab) == shown
  }
}

test "the usual height is saved as card_height, and one between the slider's steps still opens" {
  tab = open_sample()
  tab.store(:unsent, "settings", `{"enlarger":{"card_height":42}}`)
  tab.reload()
  expect tab.texts(css(".panel .height")) == List<Text>.filled(4, "42% up")
  tab.type("Card height", "70")
  expect (tab.stored(:unsent, "settings") else "").contains(`"card_height":70,`)
}

test "a saved base time that's out of range gives way to the usual one" {
  tab = open_cleared()
  for (tenths, time) in [(6000, "600.0 s"), (6001, "12.0 s")] {
    tab.store(:unsent, "settings", "\{\"timer\":\{\"base\":{tenths}}}")
    tab.reload()
    expect times(tab) == [time]
  }
}

test "a saved picture that's damaged is reported, and its times are still there" {
  tab = open_sample()
  tab.store(:unsent, "work", saved_work(2, 1, [0, 12], source: `{"file":["old.jpg","AAAA"]}`))
  expect becomes_true(2s, () => tab.has_text(role(:alert), "couldn't be loaded"))
  expect times(tab) == ["12.0 s", "12.0 s"]
}

test "Undo keeps the last 200 steps" {
  set_time_limit(240s)
  tab = open_sample()
  for change in 0..201 {
    tab.type("Height of Card A", if change % 2 == 0 { "10%" } else { "20%" })
  }

  for _ in 0..199 { tab.click("Undo") }
  expect own_heights(tab)[0] == "20%" and tab.is_enabled("Undo")
  tab.click("Undo")
  expect own_heights(tab)[0] == "10%" and tab.is_disabled("Undo")
}
