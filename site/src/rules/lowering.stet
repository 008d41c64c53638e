// Lowers the cards until no area is too narrow, and no further.
import ./areas { Area }
import ./enlarger { CardHeight, Enlarger }
import ./grid { Grid }
import ./heights { OwnHeights, height_step }
import ./narrow { is_washed_out }
import ./plan { Plan }
import ./shadows { Shadow, shadow_of, soft_light }
import ./stops { Tolerance }

// All that decides which areas are too narrow, apart from the cards' own heights.
pub data Scene { plan: Plan, grid: Grid, areas: [Area], enlarger: Enlarger, tolerance: Tolerance }

pub fn Scene.lower_cards(self, own: OwnHeights) -> OwnHeights {
  limits = own.for_steps(@plan, @enlarger.card_height)
  heights = @highest_under(limits)
  var lowered = copy own
  for step in 1..heights.size {
    if heights[step] < limits[step] { lowered.set(@plan.purpose_of(step), heights[step]) }
  }

  lowered
}

// On the paper, the cards leave no area too narrow, so they start there. One card's spill can make
// up for another's shade, so a card that's stuck may rise after another has.
fn Scene.highest_under(self, limits: [CardHeight]) -> List<CardHeight> {
  var heights: List<CardHeight> = List.filled(limits.size, 0)
  var shadows = List.filled_by(limits.size, step => @shadow_at(step, 0))
  var is_rising = true
  while is_rising {
    is_rising = false
    for step, limit in limits {
      height = @highest_for(step, heights[step], limit, shadows) else continue
      heights[step] = height
      shadows[step] = @shadow_at(step, height)
      is_rising = true
    }
  }

  heights
}

// The highest that one card can rise to while the others stay. A height may work where a lower one
// doesn't, so each is tried.
fn Scene.highest_for(
  self,
  step: Int,
  now: CardHeight,
  limit: CardHeight,
  shadows: [Shadow],
) -> CardHeight? {
  for height in reverse now + 1..limit + 1 {
    if height != limit and height % height_step != 0 { continue }
    var tried: List<Shadow> = shadows
    tried[step] = @shadow_at(step, height)
    if @is_clear_under(tried) { return height }
  }

  none
}

fn Scene.shadow_at(self, step: Int, height: CardHeight) -> Shadow {
  shadow_of(@plan.steps[step], @grid, @enlarger.with_card_at(height))
}

fn Scene.is_clear_under(self, shadows: [Shadow]) -> Bool {
  light = soft_light(@plan.steps, shadows, @plan.timer)
  not @areas.any(area => is_washed_out(area, @plan, light, @tolerance))
}
