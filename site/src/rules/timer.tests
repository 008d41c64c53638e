test "times match a printed f-stop table" {
  timer = Timer { base: 160 }
  levels: List<Level> = [-12, -4, 0, 3, 6, 12, 36]
  expect levels.map(level => timer.ticks_for(level)) == [80, 127, 160, 190, 226, 320, 1280]
}

test "a coarse timer rounds to its nearest tick" {
  expect Timer { base: 160, tick: :half }.ticks_for(6) == 45
  expect Timer { base: 160, tick: :second }.ticks_for(6) == 23
  expect Timer { base: 125, tick: :second }.ticks_for(0) == 13
  expect Timer { base: 10, tick: :second }.ticks_for(-24) == 0
}

test "an exposure that's exactly the tolerance away isn't a miss" {
  timer = Timer { base: 100 }
  expect timer.judge(49, 0, 12) == :too_light
  expect timer.judge(50, 0, 12) == :on_target
  expect timer.judge(200, 0, 12) == :on_target
  expect timer.judge(201, 0, 12) == :too_dark
}
