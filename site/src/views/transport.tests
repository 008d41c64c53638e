import random
import test_tabs { css, role, wait }
import ../helpers { gray_at, open_sample }

with test_tabs

test "a rehearsal counts down in real time, and the print builds up under each card" {
  tab = open_sample()
  (sky, meadow) = (gray_at(tab, 50.0, 2.0), gray_at(tab, 45.0, 62.0))
  tab.click("Rehearse")
  expect gray_at(tab, 50.0, 2.0) == 255
  wait(1s)
  tab.click("Pause")
  wait(5s)
  expect tab.texts(role(:timer)) == ["Base exposure 6.6 s"] and tab.count(css(".shadow")) == 0

  tab.type("Time so far", "130")
  expect tab.texts(role(:timer)) == ["Card C 6.0 s"]
  expect tab.attribute(css(".shadow"), "d") == tab.attribute(css(".rack li:nth-child(3) path"), "d")
  expect gray_at(tab, 45.0, 62.0) == meadow and gray_at(tab, 50.0, 2.0) > sky + 40
}

test "a rehearsal softens each card at its own height" {
  tab = open_sample()
  tab.type("Card height", "0")
  tab.click("Rehearse")
  tab.type("Time so far", "339")
  sharp = gray_at(tab, 60.0, 10.0)
  tab.type("Height of Card D", "60%")
  expect gray_at(tab, 60.0, 10.0) > sharp + 5

  // At 60%, the soft edge is 21.4 mm wide, or 10.3 cells.
  for (ticks, deviation) in [("130", 0.0), ("200", 2.57)] {
    tab.type("Time so far", ticks)
    drawn = tab.attribute(css("#penumbra > *"), "stdDeviation") else ""
    expect (drawn.to_float() else -1.0).is_near(deviation, 0.01)
  }
}

test "a rehearsal stops at the end, and can be played again" {
  tab = open_sample()
  tab.click("Rehearse")
  tab.type("Time so far", "335")
  tab.click("Play")
  wait(2s)
  expect tab.texts(role(:timer)) == ["Finished in 33.9 s"]
  tab.click("Play")
  expect tab.texts(role(:timer)) == ["Base exposure 7.6 s"]
}

test "a plan that shrinks during a rehearsal ends it" {
  tab = open_sample()
  tab.click("Rehearse")
  tab.type("Time so far", "300")
  tab.click("Play")
  tab.click("Clear the painting")
  wait(1s)
  expect tab.texts(role(:timer)) == ["Finished in 12.0 s"] and tab.is_visible("Play")
}

test "a rehearsal keeps real time on a coarse timer, and keeps its place when the tick changes" {
  tab = open_sample()
  tab.click("Rehearse")
  wait(2s)
  tab.type("Timer counts in", "1 s")
  expect tab.texts(role(:timer)) == ["Base exposure 6 s"]
  wait(3s)
  expect tab.texts(role(:timer)) == ["Base exposure 3 s"]
  tab.type("Time so far", "13")
  tab.type("Timer counts in", "0.5 s")
  expect tab.texts(role(:timer)) == ["Card C 6.0 s"]
}

test "asking for a rehearsal while one is playing starts it again" {
  tab = open_sample()
  tab.press("4")
  wait(5s)
  tab.press("4")
  wait(1s)
  expect tab.texts(role(:timer)) == ["Base exposure 6.6 s"]
}

test "whatever is pressed, and in any order, a rehearsal keeps time with a stopwatch" {
  set_time_limit(120s)
  tab = open_sample()
  tab.click("Rehearse")
  var rng = random.new(1), tenths = 0, is_running = true
  for _ in 0..40 {
    match rng.below(4) {
      0 => {
        tab.press_in(css("#surface"), "4")
        tenths = 0
        is_running = true
      }
      1 => {
        tab.click(if is_running { "Pause" } else { "Play" })
        is_running = not is_running
      }
      2 => {
        tenths = rng.below(100)
        tab.type("Time so far", "{tenths}")
        is_running = false
      }
      else => tab.type("Card height", "{5 * rng.below(15)}")
    }

    wait(500ms)
    if is_running { tenths += 5 }
    expect tab.value("Time so far") == "{tenths}"
  }
}
