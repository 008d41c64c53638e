import ./painting { LevelUse }

fn remedy(levels: [Int], settings: Settings) -> Remedy {
  remedy_for(levels.map(level => LevelUse { level, cells: 1 }), settings)
}

expect remedy([0, 4, 6, 12, 24], Settings { cards: 1 }) == :more_cards(3)
expect remedy([0, 4], Settings { timer: Timer { base: 10, tick: :second } }) == :longer_base_time
expect remedy([-24, -18, -12, -6, 0, 6, 12, 18, 24, 30], Settings { tolerance: 1 }) == :fewer_levels

test "a miss of less than a tenth of a second still shows" {
  miss = Miss { level: -24, verdict: :too_dark, ticks: 3 }
  expect miss.describe(Timer { base: 10 }) == "−2 is too dark: it gets 0.3 s and needs 0.25 s."
}
