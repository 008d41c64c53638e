// How high a card can be held, and the heights that cards have in place of the usual one.
import json { Json }
import ./plan { Plan, Purpose }

// The page offers the heights from 0 to `highest`, in steps of `height_step`.
pub const highest = 70
pub const height_step = 5

// How far a card is from the paper, as a percentage of the way to the lens. A usual height that was
// saved between two steps still opens, so this allows those.
pub type CardHeight = Int where 0 <= it <= highest

pub type OwnHeight = CardHeight where it % height_step == 0

pub const choices: List<OwnHeight> = List.filled_by(highest / height_step + 1, i => i * height_step)

pub fn height_text(height: CardHeight) -> Text {
  if height == 0 { "on the paper" } else { "{height}% up" }
}

// They go by purpose, since a card's letter changes as others come and go.
pub data OwnHeights { by_purpose: Map<Purpose, OwnHeight> = Map() }
pub OwnHeights is Json

pub fn OwnHeights.is_empty(self) -> Bool { @by_purpose.is_empty() }

pub fn OwnHeights.get(self, purpose: Purpose) -> OwnHeight? { @by_purpose.get(purpose) }

// With no height, the purpose goes back to the usual one.
pub fn OwnHeights.set(edit self, purpose: Purpose, height: OwnHeight?) {
  claim @get(purpose) == height
  claim every other: Purpose { other == purpose or @get(other) == (old self).get(other) }

  if height is some(own) { @by_purpose[purpose] = own } else { @by_purpose.swap_remove(purpose) }
}

// A height for each step. The base exposure has no card, and so no soft edge, which counts as 0.
pub fn OwnHeights.for_steps(self, plan: Plan, usual: CardHeight) -> List<CardHeight> {
  claim result.size == plan.steps.size and result[0] == 0
  claim every step in 1..result.size { result[step] == (@get(plan.purpose_of(step)) else usual) }

  List.filled_by(plan.steps.size, step => if step == 0 {
    0
  } else {
    @get(plan.purpose_of(step)) else usual
  })
}
