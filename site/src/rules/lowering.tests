import random
import ./areas { areas_of }
import ./heights { choices }
import ./narrow { Trial, narrow_areas_of, trial_for }
import ./shadows { shadows_of }

// It's worked out afresh, as the page does.
fn has_narrow_area(scene: Scene, own: OwnHeights) -> Bool {
  heights = own.for_steps(scene.plan, scene.enlarger.usual_height)
  shadows = shadows_of(scene.plan, scene.grid, scene.enlarger.projections_from(heights))
  light = soft_light(scene.plan.steps, shadows, scene.plan.timer)
  not narrow_areas_of(scene.areas, scene.plan, light, scene.tolerance).is_empty()
}

fn expect_to_lower_well(seed: u32, usual: CardHeight) {
  Trial { painting, plan, tolerance, .. } = trial_for(seed)
  areas = areas_of(painting)
  scene = Scene {
    plan,
    grid: painting.grid,
    areas,
    enlarger: Enlarger { usual_height: usual },
    tolerance,
  }

  var rng = random.new(seed), own = OwnHeights {}
  for purpose in -24..=36 {
    if rng.below(2) == 0 { own.set(purpose, choices[rng.below(choices.size)]) }
  }

  lowered = scene.lower_cards(own)
  expect not has_narrow_area(scene, lowered)
  for purpose in -24..=36 {
    if lowered.get(purpose) == own.get(purpose) { continue }
    (was, now) = (own.get(purpose) else usual, lowered.get(purpose) else usual)
    expect now < was
    for higher in choices.filter(it => now < it < was).map(it => some(it)) + [own.get(purpose)] {
      var raised = copy lowered
      raised.set(purpose, higher)
      expect has_narrow_area(scene, raised)
    }
  }
}

test "lowering leaves no area too narrow, and no lowered card could be any higher" (
  seed: u32,
  usual: CardHeight,
) {
  set_time_limit(120s)
  expect_to_lower_well(seed, usual)
}
