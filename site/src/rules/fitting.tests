import ./grid { Grid }
import ./painting { Painting }
import ./stops { one_stop }
import ./timer { ample_ticks }

fn wanting(pairs: [(Int, Int)]) -> List<LevelUse> {
  pairs.map(((level, cells)) => LevelUse { level, cells })
}

test "with enough cards, every level is printed as it was painted" {
  expect fit(wanting([(-6, 1), (0, 900), (7, 1)]), 2, 6).levels == [-6, 0, 7]
  expect fit(wanting([(12, 900)]), 4, 3).levels == [12]
}

test "close levels share a card, and a large area doesn't push a small one off target" {
  expect fit(wanting([(0, 10), (4, 900), (8, 1)]), 1, 3).levels == [0, 6]
}

test "one unpainted cell still gets the base time" {
  expect fit(wanting([(-12, 900), (0, 1), (12, 800)]), 1, 3).levels == [-12, 0]
}

test "a gap of exactly the tolerance counts against a choice, as a wider one does" {
  // A rung at 9 would be just the tolerance from both, which rounding could turn into two misses.
  wanted = wanting([(0, 1), (6, 10), (12, 20)])
  expect fit(wanted, 1, 3).levels == [0, 10]
  expect fit(wanting([(0, 1), (6, 10), (12, 10)]), 1, 3).levels == [0, 8]
  expect fit(wanting([(0, 1), (6, 10), (12, 10)]), 1, 4).levels == [0, 9]
}

test "one cell fewer at risk outweighs the error of the rest of a whole picture" {
  expect fit(wanting([(0, 1), (14, 1), (36, most_cells - 2)]), 1, 12).levels == [0, 25]
}

test "one cell fewer at risk outweighs the rest of a whole picture at the limit" {
  expect fit(wanting([(0, 1), (4, most_cells - 2), (36, 1)]), 1, 4).levels == [0, 36]
}

test "room to spare is worth a larger error, since a base time may fall between ticks" {
  expect fit(wanting([(0, 1), (6, 1), (12, 900)]), 1, 6).levels == [0, 11]
}

// The cells that are at risk, those at the limit, the squared error, and the number of rungs.
fn score(wanted: [LevelUse], rungs: [Int], tolerance: Int) -> (Int, Int, Int, Int) {
  var at_risk = 0, at_limit = 0, error = 0
  for it in wanted {
    (gap, printed) =
      rungs.map(rung => ((rung - it.level).abs(), rung)).min() else panic("there's a rung")
    if gap >= tolerance + (if printed is 0 | 12 | 24 | 36 { 1 } else { 0 }) { at_risk += it.cells }
    if gap >= tolerance { at_limit += it.cells }
    error += it.cells * gap * gap
  }

  (at_risk, at_limit, error, Set.of(rungs).size)
}

test "no choice of two cards is better" (levels: [Level; 7], tolerance: Tolerance) {
  painting = Painting { grid: Grid { columns: 8, rows: 1 }, levels: levels.map(it => it) + [0] }
  wanted = painting.level_uses()
  chosen = fit(wanted, 2, tolerance).levels
  expect chosen.size <= 3 and chosen.has(0)
  best = score(wanted, chosen.map(it => Int(it)), tolerance)
  for a in lightest..=darkest {
    for b in a..=darkest { expect best <= score(wanted, [0, a, b], tolerance) }
  }
}

type FewCells = Int where 0 <= it <= 9

test "no choice of any number of cards is better" (
  counts: [FewCells; 12],
  cards: CardCount,
  tolerance: Tolerance,
) {
  // The levels run from −5 to 6, and a rung outside that range is no nearer to any than its end is.
  var wanted = List<LevelUse>()
  for i, count in counts {
    if count > 0 or i == 11 { wanted.push(LevelUse { level: i - 5, cells: max(count, 1) }) }
  }

  var scores = List<(Int, Int, Int, Int)>()
  for subset in 1..(1 << 12) {
    var rungs = List<Int>()
    for i in 0..12 {
      if ((subset >> i) & 1) == 1 { rungs.push(i - 5) }
    }

    if rungs.size > cards + 1 or (counts[5] > 0 and not rungs.has(0)) { continue }
    scores.push(score(wanted, rungs, tolerance))
  }

  chosen = fit(wanted, cards, tolerance).levels
  expect scores.min() == score(wanted, chosen.map(it => Int(it)), tolerance)
}

test "no card is wasted, and there are never too many" (
  levels: [Level; 12],
  cards: CardCount,
  tolerance: Tolerance,
) {
  painting = Painting { grid: Grid { columns: 12, rows: 1 }, levels: levels.map(it => it) }
  ladder = fit(painting.level_uses(), cards, tolerance)
  expect ladder.levels.size <= cards + 1
  expect Set.of(levels.map(level => ladder.rung_for(level))).size == ladder.levels.size
}

// Every swatch is a whole number of sixths of a stop.
type Sixths = Int where -12 <= it <= 18

// Whether a level is on target at its rung for each base time from 3.6 to 12 seconds.
fn always_hits(ladder: Ladder, level: Level, tolerance: Tolerance) -> Bool {
  printed = ladder.levels[ladder.rung_for(level)]
  for base in ample_ticks..=120 {
    timer = Timer { base }
    if timer.judge(timer.ticks_for(printed), level, tolerance) is not :on_target { return false }
  }

  true
}

test "nothing is hatched if another choice of two cards would be clear at every base time" (
  sixths: [Sixths; 5],
) {
  levels: List<Level> = sixths.map(it => 2 * it)
  wanted = Painting { grid: Grid { columns: 6, rows: 1 }, levels: levels + [0] }.level_uses()
  for tolerance in 1..=one_stop {
    chosen = fit(wanted, 2, tolerance)
    if wanted.all(it => always_hits(chosen, it.level, tolerance)) { continue }
    for a in lightest..=darkest {
      for b in a + 1..=darkest {
        rungs: List<Level> = if a == 0 or b == 0 { [a, b] } else { [0, a, b] }
        other = Ladder { levels: rungs.sorted() }
        expect not wanted.all(it => always_hits(other, it.level, tolerance))
      }
    }
  }
}
