import ./enlarger { Enlarger }
import ./fitting { CardCount, fit }
import ./heights { CardHeight }
import ./painting { Painting }
import ./stops { Level }

// The average of the cells in a disc, where those on the picture's edge run on past it.
fn average_around(cell: Int, is_lit: [Bool], grid: Grid, radius: F64) -> F64 {
  reach = radius.ceil().to_int_clamped()
  var total = 0.0, count = 0.0
  for down in -reach..=reach {
    for across in -reach..=reach {
      if F64(across * across + down * down) > radius * radius { continue }
      row = (cell / grid.columns + down).clamp(0, grid.rows - 1)
      column = (cell % grid.columns + across).clamp(0, grid.columns - 1)
      if is_lit[row * grid.columns + column] { total += 1.0 }
      count += 1.0
    }
  }

  total / count
}

// The slow way to a cell's soft light, in seconds.
pub fn soft_seconds(cell: Int, plan: Plan, grid: Grid, projections: [Projection]) -> F64 {
  var seconds = 0.0
  for position, step in plan.steps {
    share = average_around(cell, step.uncovered, grid, projections[position].blur_radius())
    seconds += share * F64(step.ticks * plan.timer.tick.tenths) / 10.0
  }

  seconds
}

const small = Grid { columns: 5, rows: 4 }

test "softening matches a plain average over a disc" (is_lit: [Bool; 20], size: u8) {
  radius = F64(size) / 40.0
  shadow = softened(is_lit.map(it => if it { 1 } else { 0 }), small, radius)
  for cell, seen in shadow.seen {
    expect (F64(seen) / F64(shadow.whole)).is_near(
      average_around(cell, is_lit, small, radius),
      0.000001,
    )
  }
}

test "soft light is the base exposure, and each card's time softened at its own height" (
  levels: [Level; 20],
  count: CardCount,
  heights: [CardHeight; 9],
  timer: Timer,
) {
  wanted = Painting { grid: small, levels: levels.map(it => it) }.level_uses()
  plan = Plan(levels, fit(wanted, count, 3), timer)
  projections = heights.map(height => Projection { enlarger: Enlarger {}, height })
  for cell, light in soft_light(
    plan.steps,
    shadows_of(plan, small, Enlarger {}.projections_from(heights)),
    timer,
  ) {
    expect (F64(light) / 80_000_000.0).is_near(
      soft_seconds(cell, plan, small, projections),
      0.000001,
    )
  }
}
