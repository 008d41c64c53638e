// Why the search for heights, which keeps its shadows, finds what the page would find afresh.
part of lowering

// The shadows are those of cards at these heights.
spec fn Scene.casts(self, heights: [CardHeight], shadows: [Shadow]) -> Bool {
  heights.size == @plan.steps.size
    and shadows.size == heights.size
    and every step, shadow in shadows { identical(shadow, @shadow_at(step, heights[step])) }
}

spec fn Scene.finds_narrow_under(self, shadows: [Shadow], is_found: Bool) -> Bool {
  if soft_light(@plan.steps, shadows, @plan.timer) returns light {
    is_found == any area in @areas { is_too_narrow(area, @plan, light, @tolerance) }
  }
}

// The shadows that the search keeps are those that the page would work out afresh.
proof fn reuse_is_sound(scene: Scene, heights: [CardHeight], shadows: [Shadow], is_found: Bool) {
  require scene.casts(heights, shadows) and scene.finds_narrow_under(shadows, is_found)
  claim scene.finds_narrow(heights, is_found)
}

// With sharp edges, soft light is the sum.
proof fn paper_is_clear(scene: Scene, heights: [CardHeight]) {
  require heights.size == scene.plan.steps.size and every height in heights { height == 0 }
  claim scene.finds_narrow(heights, false)
}
