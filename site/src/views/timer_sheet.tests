import test_tabs { BrowserTab, css, role }
import ../helpers {
  all_clear, base_field, dab, drop_upright_picture, enter, hatching, open_cleared, open_row,
  open_sample, own_heights, paths, rack, reading_at, sheet, times, totals,
}
import ../rules/runs { Limit }

with test_tabs

const limit_field = "Timer goes up to"

// The cards, their heights, and what's hatched and listed.
fn cutting(tab: BrowserTab) -> List<Text> {
  var warnings = tab.texts(css(".panel .accuracy"))
  if hatching(tab) is some(path) { warnings.push(path) }
  rack(tab) + paths(tab) + own_heights(tab) + tab.texts(css(".panel .height")) + warnings
}

fn open_burn() -> BrowserTab {
  tab = open_cleared()
  dab(tab, "Burn +3", 30, 60.0, 40.0)
  tab
}

test "only the steps that are longer than the limit are shared, on the page and on paper" {
  tab = open_sample()
  before = cutting(tab)
  expect tab.value(limit_field) == "unlimited"
  tab.type(limit_field, "30 s")
  expect times(tab) == ["7.6 s", "1.9 s", "2.5 s", "7.0 s", "14.9 s"]
  enter(tab, base_field, "48")
  expect times(tab) == ["2 × 15.1 s", "7.9 s", "9.9 s", "28.2 s", "2 × 29.8 s"]
  expect totals(tab) == ["30.2 s", "38.1 s", "48.0 s", "76.2 s", "135.8 s"]
  expect cutting(tab) == before and tab.is_visible(all_clear)
  on_screen = sheet(tab)
  tab.set_printing(true)
  expect tab.texts(css(".printout tbody tr")) == on_screen
}

test "each limit shares a long burn in its own way, and the total and the meter stay whole" {
  tab = open_burn()
  for (limit, time) in [
    ("99.9 s", "84.0 s"), ("60 s", "2 × 42.0 s"), ("30 s", "3 × 28.0 s"), ("No limit", "84.0 s"),
  ] {
    tab.type(limit_field, limit)
    expect times(tab) == ["12.0 s", time] and totals(tab) == ["12.0 s", "96.0 s"]
    expect reading_at(tab, 60.5, 40.5) == "Painted +3: Base 12.0 s + A 84.0 s = 96.0 s"
  }
}

test "the base exposure is shared too, and its runs add up to exactly its time" {
  tab = open_cleared()
  tab.type(limit_field, "60 s")
  for (base, time) in [
    ("60", "60.0 s"), ("60.2", "2 × 30.1 s"), ("120", "2 × 60.0 s"), ("120.3", "3 × 40.1 s"),
    ("60.1", "1 × 30.1 s + 1 × 30.0 s"), ("120.2", "2 × 40.1 s + 1 × 40.0 s"),
  ] {
    enter(tab, base_field, base)
    expect times(tab) == [time]
  }
}

test "on a coarse timer the runs are whole ticks, and the swatches and the rehearsal aren't shared" {
  tab = open_burn()
  enter(tab, base_field, "24")
  tab.type("Timer counts in", "1 s")
  tab.type(limit_field, "60 s")
  expect times(tab) == ["24 s", "3 × 56 s"] and totals(tab) == ["24 s", "192 s"]
  expect tab.texts(css(".strip small")).last() == "192 s"
  tab.click("Rehearse")
  tab.type("Time so far", "24")
  expect tab.texts(role(:timer)) == ["Card A 168 s"]
  tab.type("Time so far", "192")
  expect tab.texts(role(:timer)) == ["Finished in 192 s"]
}

test "no limit changes a card, its height or what's hatched" {
  set_time_limit(120s)
  tab = open_sample()
  enter(tab, base_field, "333.3")
  tab.type("Cut no more than", "2 cards")
  tab.type("Height of Card B", "65%")
  (before, whole_times) = (cutting(tab), times(tab))
  expect hatching(tab) is not none
  for limit in ["30 s", "60 s", "99.9 s"] {
    tab.type(limit_field, limit)
    expect times(tab) != whole_times and cutting(tab) == before
  }
}

test "the limit outlasts a reload, and Sample, Undo, Clear and a new picture leave it alone" {
  set_time_limit(120s)
  tab = open_burn()
  tab.type(limit_field, "30 s")
  tab.reload()
  expect times(tab) == ["12.0 s", "3 × 28.0 s"]
  tab.click("Sample")
  tab.click("Replace")
  expect times(tab).size == 5 and tab.value(limit_field) == "s30"
  tab.click("Undo")
  expect times(tab) == ["12.0 s", "3 × 28.0 s"]

  // Choosing a limit is no step of Undo.
  tab.click("Clear the painting")
  tab.click("Replace")
  expect tab.value(limit_field) == "s30"
  tab.type(limit_field, "60 s")
  drop_upright_picture(tab)
  expect tab.value(limit_field) == "s60"
  tab.click("Undo")
  tab.click("Undo")
  expect times(tab) == ["12.0 s", "2 × 42.0 s"]
}

test "settings that were saved before there was a limit open with none, and are kept" {
  tab = open_cleared()
  tab.store(each(:local, :unsent), "settings", `{"timer":{"base":900,"tick":"second"},"cards":2}`)
  tab.reload()
  expect times(tab) == ["90 s"] and tab.value(limit_field) == "unlimited"
  tab.type(limit_field, "60 s")
  expect times(tab) == ["2 × 45 s"] and tab.value("Cut no more than") == "2"
}

test "two tabs share the limit, and neither loses the other's setting" {
  set_time_limit(120s)
  (first, second) = (open_cleared(), open_sample())
  first.type(limit_field, "30 s")
  enter(second, base_field, "50")
  expect times(first) == ["2 × 25.0 s"] and times(second) == ["2 × 25.0 s"]
}

// Checks that the sheet fits across `frame`, and that what's in each row keeps to its own column.
fn expect_legible(tab: BrowserTab, frame: Str) {
  expect not tab.overflows_horizontally(css("{frame} .timer-sheet"))
  outer = tab.bounding_box(css(frame))
  table = tab.bounding_box(css("{frame} .timer-sheet table"))
  expect outer.x <= table.x and table.x + table.width <= outer.x + outer.width + 0.5
  for column, parts in [".step > *, .height", ".time > span", "span"] {
    cells = "{frame} .timer-sheet td:nth-child({column + 1})"
    cell = tab.bounding_boxes(css(cells))[0]
    boxes = tab.bounding_boxes(css("{cells} :is({parts})"))
    expect not boxes.is_empty()
    for box in boxes {
      expect cell.x <= box.x and box.x + box.width <= cell.x + cell.width
    }
  }
}

test "the longest steps are whole on a desk, on a phone and on paper" {
  set_time_limit(120s)
  tab = open_burn()
  tab.type(limit_field, "30 s")
  enter(tab, base_field, "600")
  expect times(tab) == ["20 × 30.0 s", "140 × 30.0 s"] and totals(tab) == ["600.0 s", "4800.0 s"]
  tab.resize(390, 800)
  expect_legible(tab, ".panel:has(.timer-sheet)")

  // No row is wider than one with three digits after its plus, and a card on the paper.
  enter(tab, base_field, "598.2")
  tab.type("Card height", "0")
  expect times(tab) == ["2 × 30.0 s + 18 × 29.9 s", "14 × 30.0 s + 126 × 29.9 s"]
  for width in [360, 390, 1280] {
    tab.resize(width, 800)
    expect_legible(tab, ".panel:has(.timer-sheet)")
    expect not tab.overflows_horizontally(css("html"))
  }

  tab.set_printing(true)
  expect_legible(tab, ".printout")
}

test "with the sample's cards on the paper, the totals are whole on a phone and on a desk" {
  set_time_limit(120s)
  tab = open_sample()
  tab.type("Card height", "0")
  short: List<Text> = ["7.6 s", "9.5 s", "12.0 s", "19.0 s", "33.9 s"]
  long: List<Text> = ["377.9 s", "476.1 s", "599.9 s", "952.3 s", "1696.8 s"]
  for (base, limit, wanted) in [
    ("12", "No limit", short),
    ("599.9", "No limit", long),
    ("599.9", "30 s", long),
  ] {
    enter(tab, base_field, base)
    tab.type(limit_field, limit)
    for width in [360, 390, 1400] {
      tab.resize(width, 800)
      expect totals(tab) == wanted
      expect_legible(tab, ".panel:has(.timer-sheet)")
    }
  }
}

test "the widest words and times fit the sheet at every limit, from 360 pixels up" {
  set_time_limit(120s)
  limit = each(Limit.all)

  // These give the longest purpose and the most runs, and at a base time of 1 s a skipped step.
  tab = open_row([-23, -22, 0, 36])
  tab.type("Cut no more than", "8 cards")
  tab.type("Card height", "0")
  tab.type(limit_field, limit.label)
  for base in ["1", "598.2"] {
    enter(tab, base_field, base)

    // A scroll bar leaves 345 of 360 pixels, and the sheet moves beside the print after 992.
    for width in [345, 360, 385, 480, 992, 993, 1920] {
      tab.resize(width, 800)
      expect_legible(tab, ".panel:has(.timer-sheet)")
      expect not tab.overflows_horizontally(css("html"))
    }
  }
}

test "the rows keep their size while the slider under them is dragged" {
  set_time_limit(120s)
  tab = open_sample()
  enter(tab, base_field, "48")
  for limit in ["No limit", "30 s", "99.9 s"] {
    tab.type(limit_field, limit)
    tab.type("Card height", "5")
    before = tab.bounding_box(css(".panel .timer-sheet")).height
    tab.type("Card height", "0")
    expect tab.bounding_box(css(".panel .timer-sheet")).height.is_near(before, 0.1)
  }
}
