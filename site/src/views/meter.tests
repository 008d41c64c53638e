import test_tabs { css }
import ../helpers {
  dab, open_cleared, open_row, open_rows, open_sample, paint, reading, reading_at, wait_for_print,
}

with test_tabs

test "pointing at a cell adds up the steps that it gets" {
  tab = open_sample()
  expect reading_at(tab, 20.0, 50.0) == "Painted −⅓: Base 7.6 s + A 1.9 s = 9.5 s"
  expect reading_at(tab, 60.0, 50.0) == "Unpainted: Base 7.6 s + A 1.9 s + B 2.5 s = 12.0 s"
}

test "the meter adds the soft light just where it differs from the sum" {
  tab = open_cleared()
  dab(tab, "Dodge −1", 4, 77.0, 35.0)
  expect reading(tab) == "Painted −1: Base 6.0 s, about 8.6 s with soft edges"
  expect reading_at(tab, 20.0, 20.0) == "Unpainted: Base 6.0 s + A 6.0 s = 12.0 s"
}

test "the eraser takes paint off, and the meter reads the very cell that's pointed at" {
  tab = open_row([12, 12, 12, 12, 12, 12, 12, 12, 12, 12, 12, 12])
  tab.type("Brush size", "3")
  wait_for_print(tab)
  paint(tab, "Erase to 0", [(5.5, 0.5)])

  // Of the 21 cells in the disc, 13 are lit on one side of the card's edge, and 8 on the other.
  burned = "Painted +1: Base 12.0 s + A 12.0 s = 24.0 s, about 19.4 s with soft edges"
  erased = "Unpainted: Base 12.0 s, about 16.6 s with soft edges"
  for (x, reading) in [(3.5, burned), (4.5, erased), (6.5, erased), (7.5, burned)] {
    expect reading_at(tab, x, 0.5) == reading
  }
}

test "the keys can read the cell next to the middle one" {
  tab = open_row([0, 0, 0, 0, 0, 12, 0, 0])
  tab.press_in(css("#surface"), "right")
  expect reading(tab) == "Painted +1: Base 12.0 s + A 12.0 s = 24.0 s, about 14.9 s with soft edges"
}

test "the keys can read every cell, just as the pointer does" {
  set_time_limit(120s)
  (columns, rows) = (5, 4)
  tab = open_rows(rows, List.filled_by(columns * rows, cell => cell))
  var by_keys = List<Text>(), by_pointer = List<Text>()
  tab.press_in(css("#surface"), "shift+up")
  for _ in 0..rows {
    tab.press("shift+left")
    for _ in 0..columns {
      by_keys.push(reading(tab))
      tab.press("right")
    }

    tab.press("down")
  }

  for cell in 0..columns * rows {
    by_pointer.push(reading_at(tab, F64(cell % columns) + 0.5, F64(cell / columns) + 0.5))
  }

  expect Set.of(by_keys).size == columns * rows
  expect by_keys == by_pointer
}
