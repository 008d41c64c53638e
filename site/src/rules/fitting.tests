import ./grid { Grid }
import ./painting { Painting }

fn wanting(pairs: [(Int, Int)]) -> List<LevelUse> {
  pairs.map(((level, cells)) => LevelUse { level, cells })
}

test "with enough cards, every level is printed as it was painted" {
  expect fit(wanting([(-6, 1), (0, 900), (7, 1)]), 2, 6).levels == [-6, 0, 7]
  expect fit(wanting([(12, 900)]), 4, 3).levels == [12]
}

test "close levels share a card, and a large area doesn't push a small one off target" {
  expect fit(wanting([(0, 10), (4, 900), (8, 1)]), 1, 3).levels == [0, 6]
}

test "one unpainted cell still gets the base time" {
  expect fit(wanting([(-12, 900), (0, 1), (12, 800)]), 1, 3).levels == [-12, 0]
}

// The cells that are off target, the squared error, and the number of rungs.
fn score(wanted: [LevelUse], rungs: [Int], tolerance: Int) -> (Int, Int, Int) {
  var missed = 0, error = 0
  for it in wanted {
    gap = rungs.map(rung => (rung - it.level).abs()).min() else panic("there's a rung")
    if gap >= tolerance { missed += it.cells }
    error += it.cells * gap * gap
  }

  (missed, error, Set.of(rungs).size)
}

test "no choice of two cards is better" (levels: [Level; 7], tolerance: Tolerance) {
  painting = Painting { grid: Grid { columns: 8, rows: 1 }, levels: levels.map(it => it) + [0] }
  wanted = painting.level_uses()
  chosen = fit(wanted, 2, tolerance).levels
  expect chosen.size <= 3 and chosen.has(0)
  best = score(wanted, chosen.map(it => Int(it)), tolerance)
  for a in lightest..=darkest {
    for b in a..=darkest { expect best <= score(wanted, [0, a, b], tolerance) }
  }
}

test "no card is wasted, and there are never too many" (
  levels: [Level; 12],
  cards: CardCount,
  tolerance: Tolerance,
) {
  painting = Painting { grid: Grid { columns: 12, rows: 1 }, levels: levels.map(it => it) }
  ladder = fit(painting.level_uses(), cards, tolerance)
  expect ladder.levels.size <= cards + 1
  expect Set.of(levels.map(level => ladder.rung_for(level))).size == ladder.levels.size
}
