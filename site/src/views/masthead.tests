import codec
import test_tabs { BrowserTab, becomes_true, css }
import ../helpers {
  add_picture, add_upright_picture, drop_upright_picture, gray_at, look, open_cleared, open_sample,
  paint, times, wait_for_print, wait_for_upright,
}

with test_tabs

test "a dropped picture starts unpainted, and Undo brings back the last one with its paint" {
  tab = open_sample()
  (sample_times, dress) = (times(tab), gray_at(tab, 72.0, 66.0))
  drop_upright_picture(tab)
  expect times(tab) == ["12.0 s"] and gray_at(tab, 72.0, 66.0) == 100
  tab.click("Undo")
  wait_for_print(tab)
  expect times(tab) == sample_times and gray_at(tab, 72.0, 66.0) == dress
}

test "a chosen picture takes paint where the pointer is, and the sample can be had again" {
  tab = open_sample()
  add_upright_picture(tab)
  tab.type(css("input[type=file]"), "upright.bmp")
  wait_for_upright(tab)
  paint(tab, "Burn +1", [(20.0, 100.0)])
  expect gray_at(tab, 30.0, 150.0) == 46 and gray_at(tab, 90.0, 150.0) == 100
  tab.click("Sample")
  tab.click("Replace")
  expect times(tab).size == 5
}

test "a file that isn't a picture is refused, and the painting stays" {
  tab = open_sample()
  tab.add_file("invoice.txt", "text/plain", "Two prints".bytes)
  tab.drop_files(css("#surface"), ["invoice.txt"])
  expect becomes_true(2s, () => tab.has_text(css(".toast"), "invoice.txt couldn't be read"))
  expect times(tab).size == 5 and tab.is_disabled("Undo")
}

test "the cells span all of a panorama's long side, which is what the cards are scaled by" {
  tab = open_sample()

  // Its height is 20.5 cells, and its first and last cells are black.
  grays = List.filled_by(240, x => u8(if 2 <= x < 238 { 255 } else { 0 }))
  add_picture(tab, "guests.bmp", grays, 41)
  tab.drop_files(css("#surface"), ["guests.bmp"])
  expect becomes_true(10s, () => times(tab).size == 1)
  wait_for_print(tab)
  expect [0.5, 1.5, 118.5, 119.5].map(x => gray_at(tab, x, 5.0) < 128) == [true, false, false, true]
}

// A PNG of 2 × 3 pixels, which are wholly transparent.
const veil =
  "iVBORw0KGgoAAAANSUhEUgAAAAIAAAADCAYAAAC56t6BAAAAC0lEQVR42mNgwAkAABsAAVmYPeoAAAAASUVORK5CYII="

test "of two pictures that are dropped together only the first opens, and it's white where it's clear" {
  tab = open_sample()
  tab.add_file("veil.png", "image/png", codec.from_base64(veil) else panic("it's base64"))
  add_picture(tab, "square.bmp", [0, 0], 2)
  tab.drop_files(css("#surface"), ["veil.png", "square.bmp"])
  wait_for_upright(tab)
  expect gray_at(tab, 60.0, 90.0) == 255
  expect tab.is_visible("Opened “veil.png”. Undo brings back what you had.")
  tab.set_printing(true)
  expect tab.texts(css(".front h2")) == ["veil.png"]
  expect tab.texts(css(".printout tbody tr")) == ["Base exposure No card 12.0 s 12.0 s"]
  expect tab.texts(css(".front > p:not(.setup)")) == [] and tab.count(css(".cutting-sheet")) == 0
}

fn is_asking(tab: BrowserTab) -> Bool { tab.is_visible(css("dialog")) }

test "Sample, Clear and a dropped picture ask before they replace a painting" {
  set_time_limit(120s)
  tab = open_sample()
  tab.click("Clear the painting")
  expect not is_asking(tab) and times(tab) == ["12.0 s"]
  paint(tab, "Dodge −1", [(60.0, 40.0)])
  tab.click("Sample")
  expect is_asking(tab)
  tab.click("Keep")
  tab.reload()
  expect times(tab) == ["6.0 s", "6.0 s"]

  tab.click("Sample")
  tab.click("Replace")
  expect times(tab) == ["7.6 s", "1.9 s", "2.5 s", "7.0 s", "14.9 s"]
  tab.click("Undo")
  expect times(tab) == ["6.0 s", "6.0 s"]

  tab.click("Clear the painting")
  tab.click("Keep")
  add_upright_picture(tab)
  tab.drop_files(css("#surface"), ["upright.bmp"])
  expect becomes_true(10s, () => is_asking(tab))
  tab.click("Keep")
  tab.add_file("invoice.txt", "text/plain", "Two prints".bytes)
  tab.drop_files(css("#surface"), ["invoice.txt"])
  expect becomes_true(2s, () => tab.has_text(css(".toast"), "invoice.txt couldn't be read"))
  expect not is_asking(tab) and times(tab) == ["6.0 s", "6.0 s"]
}

test "the question says what would take the painting's place, and how far Undo goes" {
  tab = open_sample()
  paint(tab, "Burn +1", [(60.0, 40.0)])
  about_undo = "Undo can bring your painting back, but not after a reload."
  tab.click("Clear the painting")
  expect tab.is_visible("Replace your painting?")
  expect tab.is_visible("All of its paint will be cleared. {about_undo}")
  tab.click("Keep")
  tab.click("Sample")
  expect tab.is_visible("“The chapel by the lake” will be opened in its place. {about_undo}")
}

type Way = sample | clear | drop | choose

fn try_to_replace(tab: BrowserTab, way: Way) {
  add_picture(tab, "square.bmp", [100, 100], 2)
  match way {
    :sample => tab.click("Sample")
    :clear => tab.click("Clear the painting")
    :drop => tab.drop_files(css("#surface"), ["square.bmp"])
    :choose => tab.type(css("input[type=file]"), "square.bmp")
  }
}

fn is_replaced(tab: BrowserTab, way: Way) -> Bool {
  (steps, cells) = (times(tab).size, tab.attribute(css("#surface"), "viewBox"))
  match way {
    :sample => steps == 5 and cells == "0 0 120 80"
    :clear => steps == 1 and cells != "0 0 120 120"
    :drop | :choose => steps == 1 and cells == "0 0 120 120"
  }
}

fn saved(tab: BrowserTab) -> List<Text?> {
  tab.stored_keys(:unsent).map(key => tab.stored(:unsent, key))
}

// Says no in each way, and then yes.
fn expect_to_be_asked(tab: BrowserTab, way: Way) {
  paint(tab, "Burn +3", [(40.0, 20.0)])
  tab.click("Undo")
  tab.click("After")
  (painted, before) = (times(tab), saved(tab))
  for key in [none, some("escape")] {
    try_to_replace(tab, way)
    expect becomes_true(10s, () => is_asking(tab)) and saved(tab) == before
    if key is some(name) { tab.press(name) } else { tab.click("Keep") }
    expect not is_asking(tab) and saved(tab) == before and times(tab) == painted
    expect tab.is_enabled("Redo") and look(tab) == "After"
  }

  try_to_replace(tab, way)
  expect becomes_true(10s, () => is_asking(tab))
  tab.click("Replace")
  expect is_replaced(tab, way)
  tab.click("Undo")
  expect times(tab) == painted
}

test "one dab on the sample's own painting is only replaced if the printer says so" {
  set_time_limit(120s)
  tab = open_sample()
  paint(tab, "Dodge −2", [(60.0, 40.0)])
  expect_to_be_asked(tab, each(Way.sample, Way.clear, Way.drop, Way.choose))
}

test "paint on her own picture is only replaced if the printer says so" {
  set_time_limit(120s)
  tab = open_sample()
  drop_upright_picture(tab)
  paint(tab, "Dodge −2", [(60.0, 40.0)])
  expect_to_be_asked(tab, each(Way.sample, Way.clear, Way.drop, Way.choose))
}

test "nothing is asked if there's no paint, or if the sample is back as it comes" {
  set_time_limit(120s)
  tab = open_sample()
  for way in [Way.clear, Way.sample, Way.drop, Way.sample, Way.choose] {
    wait_for_print(tab)
    paint(tab, "Dodge −2", [(60.0, 40.0)])
    tab.click("Undo")
    try_to_replace(tab, way)
    expect becomes_true(10s, () => is_replaced(tab, way)) and not is_asking(tab)
  }
}

test "while the page asks, the keys change nothing, and a dropped picture takes over the question" {
  tab = open_cleared()
  paint(tab, "Dodge −1", [(60.0, 40.0)])
  tab.click("Clear the painting")
  expect tab.is_focused("Keep")
  tab.press("ctrl+z")
  add_upright_picture(tab)
  tab.drop_files(css("dialog"), ["upright.bmp"])
  expect becomes_true(10s, () => tab.has_text(css("dialog"), "“upright.bmp” will be opened"))
  tab.click("Keep")
  expect not is_asking(tab) and times(tab) == ["6.0 s", "6.0 s"]
}

test "if another tab opens a picture while this one asks, Clear leaves that picture there" {
  set_time_limit(120s)
  first = open_cleared()
  paint(first, "Dodge −1", [(60.0, 40.0)])
  first.click("Clear the painting")
  second = open_sample()
  try_to_replace(second, :drop)
  expect becomes_true(10s, () => is_asking(second))
  second.click("Replace")
  wait_for_print(second)
  paint(second, "Burn +2", [(60.0, 40.0)])
  first.click("Replace")
  expect is_replaced(first, :drop) and is_replaced(second, :drop)
  first.click("Undo")
  expect times(second) == ["12.0 s", "36.0 s"]
}
