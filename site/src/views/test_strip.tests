import test_tabs { BrowserTab, css }
import ../helpers { base_field, enter, open_cleared }

with test_tabs

test "each swatch shows its time" {
  tab = open_cleared()
  expect tab.texts("Dodge −1½") == ["−1½ 4.2 s"] and tab.texts("Burn +3") == ["+3 96.0 s"]
}

// Each time is inside its swatch, with a pixel to spare on each side, so that no two touch.
fn expect_times_inside(tab: BrowserTab) {
  (swatches, times) =
    (tab.bounding_boxes(css(".strip button")), tab.bounding_boxes(css(".strip small")))
  expect swatches.size == 15 and times.size == 15
  for i, time in times {
    swatch = swatches[i]
    expect swatch.x + 1.0 <= time.x and time.x + time.width <= swatch.x + swatch.width - 1.0
    expect swatch.y <= time.y and time.y + time.height <= swatch.y + swatch.height
  }

  expect not tab.overflows_horizontally(css(".strip small"))
}

test "at a base time of 599.9 s, each swatch's time stays inside it on a phone" {
  tab = open_cleared()
  enter(tab, base_field, "599.9")
  tab.resize(360, 800)
  expect tab.texts(css(".strip small")).last() == "4799.2 s"
  expect_times_inside(tab)
}

test "the longest times stay inside their swatches, however the strip wraps" {
  set_time_limit(120s)
  tab = open_cleared()
  enter(tab, base_field, "600")
  for width in 360..=1400 by 26 {
    tab.resize(width, 800)
    expect_times_inside(tab)
  }
}
