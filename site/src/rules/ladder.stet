// The few levels that a plan really prints. The lightest is the base exposure, and each rung above
// it takes one card.
import ./stops { Level }

pub data Ladder { levels: List<Level> }
  where not levels.is_empty() and every i in 1..levels.size { levels[i - 1] < levels[i] }

// The position of the rung that's nearest to a painted level. A tie goes to the lighter one.
pub fn Ladder.rung_for(self, painted: Level) -> Size {
  claim result < @levels.size
  claim every level in @levels { (@levels[result] - painted).abs() <= (level - painted).abs() }
  claim every level in @levels {
    if level < @levels[result] { (@levels[result] - painted).abs() < (level - painted).abs() }
  }

  var best = 0
  for rung, level in @levels {
    if (level - painted).abs() < (@levels[best] - painted).abs() { best = rung }
  }

  best
}

pub spec fn Ladder.nearest(self, painted: Level) -> Level { @levels[@rung_for(painted)] }
