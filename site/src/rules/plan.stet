// A painting turned into timed steps. The first has no card, and each later card covers all that
// the one before it did, so the lightest areas drop out first and the darkest get every step.
import ./ladder { Ladder }
import ./stops { Level, Tolerance }
import ./timer { Timer, Verdict, darker_is_never_shorter }
import ./units { Ticks }

// A cell that's covered from the next step on ends up at this step's `level`.
pub data Step { level: Level, ticks: Ticks, uncovered: List<Bool> }

pub spec fn light_on(cell: Int, steps: [Step]) -> Int {
  steps.sum(step => if step.uncovered.get(cell) == some(true) { step.ticks } else { 0 })
}

pub spec fn ticks_in(steps: [Step]) -> Int { steps.sum(step => Int(step.ticks)) }

pub type Plan {
  pub readonly timer: Timer,
  pub readonly steps: List<Step>,
  pub readonly exposures: List<Ticks>,
}
  // Each cell's exposure is the exact sum of the steps that leave it uncovered.
  claim every cell in 0..@exposures.size { @exposures[cell] == light_on(cell, @steps) }
  claim every step in @steps { step.uncovered.size == @exposures.size }
  // The levels rise, so no two cards have the same purpose.
  claim every later in 0..@steps.size {
    every earlier in 0..later { @steps[earlier].level < @steps[later].level }
  }
  // The first step has no card, and each card covers all that the one before it did.
  claim not @steps.is_empty() and every is_lit in @steps[0].uncovered { is_lit }
  claim every later in 1..@steps.size {
    every cell, is_lit in @steps[later].uncovered {
      if is_lit { @steps[later - 1].uncovered[cell] }
    }
  }

pub fn Plan.new(painted: [Level], ladder: Ladder, timer: Timer) -> Plan {
  claim result.timer == timer
  claim result.steps.size == ladder.levels.size and result.exposures.size == painted.size

  // Each step brings the running total to its rung's time.
  claim every rung, step in result.steps { step.level == ladder.levels[rung] }
  claim every rung, step in result.steps {
    ticks_in(result.steps[..rung + 1]) == timer.ticks_for(step.level)
  }

  // The timer has no part in the masks, so a new base time never means cutting new cards.
  claim every rung, step in result.steps {
    every cell, level in painted { step.uncovered[cell] == (ladder.rung_for(level) >= rung) }
  }

  // Rounding doesn't build up, however many steps a cell gets.
  claim every cell, level in painted {
    result.exposures[cell] == timer.ticks_for(ladder.nearest(level))
  }

  // It's the running totals that are rounded, and each step is the gap between two of them.
  totals = ladder.levels.map(level => timer.ticks_for(level))
  rungs = painted.map(level => ladder.rung_for(level))
  var steps = List<Step>()
  var exposures: List<Ticks> = List.filled(painted.size, 0)
  var elapsed = 0
  for rung, level in ladder.levels {
    // A covered cell has stopped at its own total, and the rest have had all the light so far.
    invariant elapsed == if rung == 0 { 0 } else { totals[rung - 1] }
    invariant every cell, last in rungs {
      exposures[cell] == if last < rung { totals[last] } else { elapsed }
    }

    step = Step { level, ticks: totals[rung] - elapsed, uncovered: rungs.map(it => it >= rung) }
    exposures = step.added_to(exposures)
    steps.push(step)
    elapsed = totals[rung]
  }

  Plan { timer, steps, exposures }
}

fn Step.added_to(self, exposures: [Ticks]) -> List<Ticks> {
  List.filled_by(
    exposures.size,
    cell => exposures[cell] + (if @uncovered[cell] { @ticks } else { 0 }),
  )
}

// A card burns to a level above zero, or dodges at one below it.
pub type Purpose = Level

// The timer has no part in this, so a step that's skipped keeps its purpose.
pub fn Plan.purpose_of(self, position: Int) -> Purpose {
  require 1 <= position < @steps.size

  level = @steps[position].level
  if level > 0 { level } else { @steps[position - 1].level }
}

pub fn Plan.verdicts(self, painted: [Level], tolerance: Tolerance) -> List<Verdict> {
  require painted.size == @exposures.size
  claim result.size == painted.size
  claim every cell, level in painted {
    result[cell] == @timer.judge(@exposures[cell], level, tolerance)
  }

  claim every cell, level in painted {
    (result[cell] is :on_target) == @timer.hits(@exposures[cell], level, tolerance)
  }

  List.filled_by(painted.size, cell => @timer.judge(@exposures[cell], painted[cell], tolerance))
}

// At any base time, a cell whose level has a rung gets that time multiplied by the painted ratio,
// to the nearest tick. Any other cell gets the ratio of its nearest rung.
pub proof fn keeps_ratios(painted: [Level], ladder: Ladder, timer: Timer, cell: Size) {
  require cell < painted.size
  claim if Plan(painted, ladder, timer) returns plan {
    timer.is_rounding_of(plan.exposures[cell], ladder.nearest(painted[cell]))
  }

  claim if ladder.levels.has(painted[cell]) { ladder.nearest(painted[cell]) == painted[cell] }
}

// However few the cards or coarse the timer, what's painted darker never gets less light.
pub proof fn keeps_order(painted: [Level], ladder: Ladder, timer: Timer, a: Size, b: Size) {
  require a < painted.size and b < painted.size and painted[a] <= painted[b]
  claim if Plan(painted, ladder, timer) returns plan { plan.exposures[a] <= plan.exposures[b] }

  darker_is_never_shorter(timer, ladder.nearest(painted[a]), ladder.nearest(painted[b]))
}
