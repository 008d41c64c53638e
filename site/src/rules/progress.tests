import ./ladder { Ladder }
import ./timer { Timer }

test "running the steps tick by tick gives the same exposures" {
  plan =
    Plan([-12, 0, 2, 12], Ladder { levels: [-12, 0, 2, 12] }, Timer { base: 20, tick: :second })
  var given: List<Size> = [0, 0, 0, 0]
  var seen = List<(Int, Int)>()
  while progress_at(plan, seen.size) is some(progress) {
    for cell, is_lit in plan.steps[progress.step].uncovered {
      if is_lit { given[cell] += 1 }
    }

    seen.push((progress.step, progress.ticks_left))
    for cell, ticks in given {
      expect steps_at(plan, seen.size).filter(it => it.uncovered[cell]).sum(it => it.ticks) == ticks
    }
  }

  expect seen == [(0, 1), (1, 1), (3, 2), (3, 1)]
}
