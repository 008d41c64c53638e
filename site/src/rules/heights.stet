// The heights that cards have in place of the usual one.
import json { Json }
import ./enlarger { CardHeight }
import ./plan { Plan, Purpose }

pub const height_step = 5

pub type OwnHeight = Int where 0 <= it <= 70 and it % height_step == 0

// They go by purpose, since a card's letter changes as others come and go.
pub data OwnHeights { by_purpose: Map<Purpose, OwnHeight> = Map() }
pub OwnHeights is Json

pub const choices: List<OwnHeight> = [0, 5, 10, 15, 20, 25, 30, 35, 40, 45, 50, 55, 60, 65, 70]

pub fn OwnHeights.is_empty(self) -> Bool { @by_purpose.is_empty() }

pub fn OwnHeights.get(self, purpose: Purpose) -> OwnHeight? { @by_purpose.get(purpose) }

// With no height, the purpose goes back to the usual one.
pub fn OwnHeights.set(edit self, purpose: Purpose, height: OwnHeight?) {
  claim @get(purpose) == height
  claim every other: Purpose { other == purpose or @get(other) == (old self).get(other) }

  if height is some(own) { @by_purpose[purpose] = own } else { @by_purpose.swap_remove(purpose) }
}

// A height for each step. The base exposure has no card, and so no soft edge, which counts as 0.
pub fn OwnHeights.for_steps(self, plan: Plan, usual: CardHeight) -> List<CardHeight> {
  claim result.size == plan.steps.size and result[0] == 0
  claim every step in 1..result.size { result[step] == (@get(plan.purpose_of(step)) else usual) }

  List.filled_by(plan.steps.size, step => if step == 0 {
    0
  } else {
    @get(plan.purpose_of(step)) else usual
  })
}
