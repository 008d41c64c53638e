import ./painting { LevelUse }
import ./timer { Timer }

fn remedy(levels: [Int], settings: Settings) -> Remedy {
  remedy_for(levels.map(level => LevelUse { level, cells: 1 }), settings)
}

expect remedy([0, 4, 6, 12, 24], Settings { cards: 1 }) == :more_cards(3)
expect remedy([0, 4], Settings { timer: Timer { base: 10, tick: :second } }) == :longer_base_time
expect remedy([-24, -18, -12, -6, 0, 6, 12, 18, 24, 30], Settings { tolerance: 1 }) == :fewer_levels

test "the offer is the fewest cards that do, from one more up to the most" {
  levels = [-24, -18, -12, -6, 0, 6, 12, 18, 24]
  expect remedy(levels[2..5], Settings { cards: 1, tolerance: 1 }) == :more_cards(2)
  expect remedy(levels, Settings { cards: 1, tolerance: 1 }) == :more_cards(8)
}
