// The print that's being worked on, and the plan that follows from it.
import ../rules/fitting { fit }
import ../rules/picture { Picture }
import ../rules/plan { Plan }
import ../rules/sample { sample_painting }
import ./decoding
import ./setup

pub var painting = sample_painting()
pub var picture: Picture? = none

pub live grid = @painting.grid
pub live ladder = fit(@painting.level_uses(), setup.cards, setup.tolerance)
pub live plan = Plan(@painting.levels, @ladder, setup.timer)

task load_picture { @picture = await decoding.load_sample(@grid) }
