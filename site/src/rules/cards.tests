import random
import ./enlarger { Enlarger }
import ./fitting { CardCount, fit }
import ./grid { Side }
import ./ladder { Ladder }
import ./misses { misses_of }
import ./outline { encloses }
import ./painting { Painting }
import ./runs { Limit }
import ./sheet { sheet_rows }
import ./stops { Level, Tolerance }
import ./timer { Timer }

// The one card of a plan that has two levels.
fn card_for(painted: [Level], rungs: List<Level>, grid: Grid, projection: Projection) -> Card {
  cutouts = cutouts_of(Plan(painted, Ladder { levels: rungs }, Timer {}), grid, [6, 6])
  cards_of(cutouts, [projection, projection])[0]
}

const usual = Enlarger {}.projection_from(40)

fn describe_spot(spot: Level, projection: Projection) -> Text {
  painted: List<Level> = List.filled_by(25, cell => if cell == 12 { spot } else { 0 })
  card_for(painted, [min(spot, 0), max(spot, 0)], Grid { columns: 5, rows: 5 }, projection)
    .describe()
}

test "a dodged spot is a piece on a wire, and a burned one is a hole in a larger card" {
  expect describe_spot(-12, Enlarger { print_length: 480 }.projection_from(25))
    == "3 × 3 mm, 1 piece on a wire"
  expect describe_spot(12, Enlarger { print_length: 120 }.projection_from(70)) == "5 × 5 mm"
}

test "a card's margin is wider than the light can leak" (projection: Projection) {
  expect F64(margin_for(projection)) * projection.enlarger.cell_on_print()
    > projection.soft_edge() / 2.0
}

test "a dodge that reaches any edge of the picture needs no wire" {
  for grid in [Grid { columns: 9, rows: 3 }, Grid { columns: 3, rows: 9 }] {
    for spot in 0..27 {
      painted: List<Level> = List.filled_by(27, cell => if cell == spot { -12 } else { 0 })
      cutout = card_for(painted, [-12, 0], grid, usual).cutout
      is_inside =
        0 < spot % grid.columns < grid.columns - 1 and 0 < spot / grid.columns < grid.rows - 1
      expect cutout.pieces == 1 and cutout.is_held == not is_inside
    }
  }
}

// What the description of the card that covers these cells says after its size.
fn holding_of(grid: Grid, covered: [Bool]) -> Text {
  painted: List<Level> = covered.map(is_covered => if is_covered { -12 } else { 0 })
  card = card_for(painted, [-12, 0], grid, usual)
  card.describe().cut_text(" mm").1 else panic("a description has a size")
}

// Lifts the pieces off the grid one at a time, with no outline, and says how they'd be held.
fn holding_by_hand(grid: Grid, covered: [Bool]) -> Text {
  var left = covered.map(it => it), pieces = 0, is_held = false
  while left.find(true) is some(first) {
    pieces += 1
    var waiting: List<(Int, Int)> = [(first % grid.columns, first / grid.columns)]
    while waiting.pop() is some((x, y)) {
      if not (0 <= x < grid.columns and 0 <= y < grid.rows) {
        is_held = true
      } else if replace(edit left[y * grid.columns + x], false) {
        waiting.extend([(x - 1, y), (x + 1, y), (x, y - 1), (x, y + 1)])
      }
    }
  }

  match (is_held, pieces) {
    (false, 1) => ", 1 piece on a wire"
    (false, _) => ", {pieces} pieces on wires"
    (true, 1) => ""
    (true, 2) => ", 2 pieces, 1 on a wire"
    (true, _) => ", {pieces} pieces, {pieces - 1} on wires"
  }
}

test "a description accounts for every piece of any card" (columns: Side, rows: Side, seed: u32) {
  grid = Grid { columns: (columns - 1) % 12 + 1, rows: (rows - 1) % 12 + 1 }
  var rng = random.new(seed)
  tenths = rng.below(10)
  var covered = List.filled_by(grid.cell_count(), _ => rng.below(10) < tenths)
  covered[rng.below(covered.size)] = true
  expect holding_of(grid, covered) == holding_by_hand(grid, covered)
}

test "the most pieces that a card can have are all counted" {
  checkers = List.filled_by(120 * 120, cell => (cell + cell / 120) % 2 == 0)
  expect holding_of(Grid { columns: 120, rows: 120 }, checkers) == ", 7,200 pieces, 7,199 on wires"
}

fn holding_for(rows: [Str]) -> Text {
  holding_of(
    Grid { columns: rows[0].size, rows: rows.size },
    rows.join("").bytes.map(it => it == '#'),
  )
}

test "pieces that meet at a corner are separate, a hole is none, and an island in a hole is one" {
  expect holding_for(["#..", ".#.", "..."]) == ", 2 pieces, 1 on a wire"
  expect holding_for(["#.", ".#"]) == ", 2 pieces, 1 on a wire"
  expect holding_for(["....", ".#..", "..#.", "...."]) == ", 2 pieces on wires"
  expect holding_for([".....", ".###.", ".#.#.", ".###.", "....."]) == ", 1 piece on a wire"
  expect holding_for(["####", "#.##", "##.#", "####"]) == ""
  expect holding_for(["#####", "#...#", "#.#.#", "#...#", "#####"]) == ", 2 pieces, 1 on a wire"
}

// Does as the printer would: sets each time that's written on the sheet, and holds up its outline.
fn seconds_on(center: Point, plan: Plan, limit: Limit, cards: [Card]) -> F64 {
  var total = 0.0
  for row in sheet_rows(plan, limit) {
    if cards.any(card => card.step == row.step and encloses(card.cutout.path, center.x, center.y)) {
      continue
    }

    for time in row.times {
      numbers = time.replace(" s", "")
        .split_text(" × ")
        .list()
        .map(it => it.to_float() else panic("a time is a number"))
      (count, seconds) = if numbers is [once] { (1.0, once) } else { (numbers[0], numbers[1]) }
      if limit.tenths is some(longest) { expect seconds <= F64(longest) / 10.0 }
      total += count * seconds
    }
  }

  total
}

test "following the sheet and the outlines gives each cell its target, unless it's listed as a miss" (
  levels: [Level; 12],
  count: CardCount,
  tolerance: Tolerance,
  timer: Timer,
  limit: Limit,
) {
  grid = Grid { columns: 4, rows: 3 }
  wanted = Painting { grid, levels: levels.map(it => it) }.level_uses()
  plan = Plan(levels, fit(wanted, count, tolerance), timer)
  cards = cards_of(cutouts_of(plan, grid, [2; 9]), [usual; 9])
  misses = misses_of(levels, plan, plan.verdicts(levels, tolerance))
  expect cards.size <= count
  for cell, level in levels {
    given = seconds_on(Point { x: F64(cell % 4) + 0.5, y: F64(cell / 4) + 0.5 }, plan, limit, cards)
    expect given.is_near(F64(plan.exposures[cell] * timer.tick.tenths) / 10.0, 0.000001)

    // The ratios are only kept to a millionth, so that near the tolerance either verdict is right.
    target = F64(timer.base) / 10.0 * (F64(level) / 12.0).exp2()
    excess = max(given / target, target / given) / (F64(tolerance) / 12.0).exp2()
    if not excess.is_near(1.0, 0.000001) {
      expect misses.any(miss => miss.level == level) == (excess > 1.0)
    }
  }
}
