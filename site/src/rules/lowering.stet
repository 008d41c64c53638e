// Lowers the cards until no area is too narrow, and no further.
import ./areas { Area }
import ./enlarger { Enlarger }
import ./grid { Grid }
import ./heights { CardHeight, OwnHeights, height_step }
import ./narrow { is_too_narrow, is_found_too_narrow }
import ./plan { Plan, Purpose }
import ./shadows { Shadow, shadow_of, shadows_of, soft_light }
import ./stops { Tolerance }

part proofs/lowering

// All that decides which areas are too narrow, apart from the cards' own heights.
pub data Scene { plan: Plan, grid: Grid, areas: [Area], enlarger: Enlarger, tolerance: Tolerance }

// `is_found` is whether the page would find an area that's too narrow at these heights.
spec fn Scene.finds_narrow(self, heights: [CardHeight], is_found: Bool) -> Bool {
  opaque

  if @enlarger.projections_from(heights) returns projections
      and shadows_of(@plan, @grid, projections) returns shadows
      and soft_light(@plan.steps, shadows, @plan.timer) returns light {
    is_found == any area in @areas { is_too_narrow(area, @plan, light, @tolerance) }
  }
}

fn with_one_at(heights: [CardHeight], step: Int, height: CardHeight) -> List<CardHeight> {
  List.filled_by(heights.size, other => if other == step { height } else { heights[other] })
}

// Some area would be too narrow if just this card were above `now`, at any height up to its limit
// that could be chosen. Own heights come in fives, and the limit may be a usual height that
// doesn't. The 5 isn't `height_step`, so that a slip there can't change both the search and its
// claim.
spec fn Scene.is_stuck(self, heights: [CardHeight], step: Int, now: Int, limit: Int) -> Bool {
  every height: CardHeight {
    if now < height <= limit and (height == limit or height % 5 == 0) {
      @finds_narrow(with_one_at(heights, step, height), true)
    }
  }
}

// No area is too narrow, no card is above its limit, and none is needlessly below it.
spec fn Scene.is_well_lowered(self, heights: [CardHeight], limits: [CardHeight]) -> Bool {
  heights.size == limits.size and @finds_narrow(heights, false) and every step, height in heights {
    height <= limits[step] and @is_stuck(heights, step, height, limits[step])
  }
}

pub fn Scene.lower_cards(self, own: OwnHeights) -> OwnHeights {
  spec before = own.for_steps(@plan, @enlarger.usual_height)
  spec after = result.for_steps(@plan, @enlarger.usual_height)
  claim @is_well_lowered(after, before)

  // Only the cards that are lowered get own heights.
  claim every purpose: Purpose {
    result.get(purpose) == own.get(purpose) or any step in 1..@plan.steps.size {
      @plan.purpose_of(step) == purpose and after[step] < before[step]
    }
  }

  limits = own.for_steps(@plan, @enlarger.usual_height)
  heights = @highest_under(limits)
  var lowered = copy own
  for step in 1..heights.size {
    invariant every other in 1..heights.size {
      lowered.get(@plan.purpose_of(other))
        == if other < step and heights[other] < limits[other] {
          some(heights[other])
        } else {
          own.get(@plan.purpose_of(other))
        }
    }

    invariant every purpose: Purpose {
      lowered.get(purpose) == own.get(purpose) or any other in 1..step {
        @plan.purpose_of(other) == purpose and heights[other] < limits[other]
      }
    }

    if heights[step] < limits[step] { lowered.set(@plan.purpose_of(step), heights[step]) }
  }

  prove lowered.for_steps(@plan, @enlarger.usual_height) == heights
  lowered
}

// On the paper, the cards leave no area too narrow, so they start there. One card's spill can make
// up for another's shade, so a card that's stuck may rise after another has.
fn Scene.highest_under(self, limits: [CardHeight]) -> List<CardHeight> {
  require limits.size == @plan.steps.size
  claim @is_well_lowered(result, limits)

  var heights: List<CardHeight> = List.filled(limits.size, 0)
  var shadows = List.filled_by(limits.size, step => @shadow_at(step, 0))
  proof paper_is_clear(self, heights)
  var is_rising = true
  while is_rising {
    invariant @casts(heights, shadows) and @finds_narrow(heights, false)
    invariant every step, height in heights { height <= limits[step] }

    is_rising = false
    for step, limit in limits {
      invariant is_rising
        or every done in 0..step { @is_stuck(heights, done, heights[done], limits[done]) }

      height = @highest_for(step, limit, heights, shadows) else continue
      heights = with_one_at(heights, step, height)
      shadows[step] = @shadow_at(step, height)
      is_rising = true
    }
  }

  heights
}

// The highest that one card can rise to while the others stay. A height may work where a lower one
// doesn't, so each is tried. `shadows` saves softening the other cards again.
fn Scene.highest_for(
  self,
  step: Int,
  limit: CardHeight,
  heights: [CardHeight],
  shadows: [Shadow],
) -> CardHeight? {
  proved require 0 <= step < heights.size and @casts(heights, shadows)
  claim match result {
    some(height) =>
      heights[step] < height <= limit and @finds_narrow(with_one_at(heights, step, height), false)
    none => @is_stuck(heights, step, heights[step], limit)
  }

  for height in reverse heights[step] + 1..limit + 1 {
    if height != limit and height % height_step != 0 { continue }
    var tried: List<Shadow> = shadows
    tried[step] = @shadow_at(step, height)
    is_found = @has_narrow_area(tried)
    proof reuse_is_sound(self, with_one_at(heights, step, height), tried, is_found)
    if not is_found { return height }
  }

  none
}

fn Scene.shadow_at(self, step: Int, height: CardHeight) -> Shadow {
  shadow_of(@plan.steps[step], @grid, @enlarger.projection_from(height))
}

fn Scene.has_narrow_area(self, shadows: [Shadow]) -> Bool {
  claim @finds_narrow_under(shadows, result)

  light = soft_light(@plan.steps, shadows, @plan.timer)
  @areas.any(area => is_found_too_narrow(area, @plan, light, @tolerance))
}
