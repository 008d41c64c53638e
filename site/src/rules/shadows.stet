// The light that gets past cards whose edges are soft. It never feeds back into a time or a mask.
import ./enlarger { Projection }
import ./grid { Grid }
import ./plan { Plan, Step, light_on }
import ./timer { Timer }
import ./units { ExactTime }

// During a step, each cell sees this many parts of the lens, out of `whole`.
pub data Shadow { seen: List<Int>, whole: Int }

pub spec fn is_sharp(shadow: Shadow, step: Step) -> Bool {
  shadow.whole == 1
    and shadow.seen.size == step.uncovered.size
    and every cell, is_lit in step.uncovered {
      shadow.seen[cell] == if is_lit { 1 } else { 0 }
    }
}

pub fn shadow_of(step: Step, grid: Grid, projection: Projection) -> Shadow {
  claim if projection.height == 0 { is_sharp(result, step) }

  sharp = step.uncovered.map(is_lit => if is_lit { 1 } else { 0 })
  if projection.height == 0 { return Shadow { seen: sharp, whole: 1 } }
  softened(sharp, grid, projection.blur_radius())
}

// `projections` has one for each step.
pub fn shadows_of(plan: Plan, grid: Grid, projections: [Projection]) -> List<Shadow> {
  List.filled_by(plan.steps.size, step => shadow_of(plan.steps[step], grid, projections[step]))
}

// Adds up the cells in a disc around each one, since the lens is a disc.
fn softened(sharp: [Int], grid: Grid, radius: F64) -> Shadow {
  reach = radius.floor().to_int_clamped()
  var seen = List.filled(sharp.size, 0)
  sums = List.filled_by(grid.rows, row => running_sums(sharp, grid, row, reach))
  var whole = 0
  for down in -reach..=reach {
    half = (radius * radius - F64(down * down)).sqrt().floor().to_int_clamped()
    whole += 2 * half + 1
    for row in 0..grid.rows {
      source = sums[(row + down).clamp(0, grid.rows - 1)]
      for column in 0..grid.columns {
        middle = column + reach
        seen[row * grid.columns + column] += source[middle + half + 1] - source[middle - half]
      }
    }
  }

  Shadow { seen, whole }
}

// The sums of a row's first 0, 1, 2… cells, once it's been extended by `reach` at each end.
fn running_sums(sharp: [Int], grid: Grid, row: Int, reach: Int) -> List<Int> {
  var sums: List<Int> = [0]
  for column in -reach..grid.columns + reach {
    sums.push(sums[sums.size - 1] + sharp[grid.nearest_cell(column, row)])
  }

  sums
}

// Each cell's soft light. It's worked out in whole numbers, so that a cell with no edge near it
// gets exactly its sum.
pub fn soft_light(steps: [Step], shadows: [Shadow], timer: Timer) -> List<ExactTime> {
  // With every card on the paper, soft light is just the sum.
  spec are_sharp = every position, step in steps {
    shadows.get(position) is some(shadow) and is_sharp(shadow, step)
  }

  claim if are_sharp {
    every cell, soft in result { Int(soft) == timer.length(light_on(cell, steps)) }
  }

  var light = List.filled(steps[0].uncovered.size, ExactTime(0))
  for position, step in steps {
    invariant if are_sharp {
      every cell, so_far in light {
        Int(so_far) == timer.length(light_on(cell, steps[..position]))
      }
    }

    (time, shadow) = (timer.exact_time(step.ticks), shadows[position])
    light =
      List.filled_by(light.size, cell => light[cell] + time * shadow.seen[cell] / shadow.whole)
  }

  light
}
