// A step that's too long for the timer, shared among several runs of it with the card in place.
import json { Json }
import ./timer { Tick }
import ./units { Tenths, Ticks }

// The longest time that a timer can be set to.
pub table Limit | tenths: Tenths? | label: Str {
  unlimited     | none            | "No limit"
  s30           | 300             | "30 s"
  s60           | 600             | "60 s"
  s99_9         | 999             | "99.9 s"
}

pub Limit is Json

pub spec fn Limit.allows(self, tenths: Int) -> Bool {
  longest = @tenths else return true
  tenths <= longest
}

// The timer is set to `ticks`, and run `count` times.
pub data Runs { count: Size, ticks: Ticks }

// Shares out a step's ticks. If they don't divide evenly, some runs are a tick longer, since
// rounding them all to one time would change the exposure.
pub fn share(ticks: Ticks, tick: Tick, limit: Limit) -> List<Runs> {
  claim result.sum(runs => runs.count * runs.ticks) == ticks
  claim every runs in result { runs.count >= 1 and limit.allows(runs.ticks * tick.tenths) }
  claim if limit.allows(ticks * tick.tenths) { result == [Runs { count: 1, ticks }] }

  // They're as even as they can be, and the longer ones come first.
  claim result.size == 1 or (result.size == 2 and result[0].ticks == result[1].ticks + 1)

  // With a run fewer, no time that the timer can be set to would be enough.
  spec total = result.sum(runs => Int(runs.count))
  claim every longest: Size {
    if total > 1 and limit.allows(longest * tick.tenths) { (total - 1) * longest < ticks }
  }

  // The printer is never left with a scrap: each run of a shared step is 15 seconds or more.
  claim if total > 1 {
    every runs in result { runs.ticks * tick.tenths >= 150 }
  }

  count = fewest_runs(ticks, tick, limit)
  (shorter, left_over) = (ticks / count, ticks % count)
  if left_over == 0 { return [Runs { count, ticks: shorter }] }
  [Runs { count: left_over, ticks: shorter + 1 }, Runs { count: count - left_over, ticks: shorter }]
}

fn fewest_runs(ticks: Ticks, tick: Tick, limit: Limit) -> Size {
  tenths = limit.tenths else return 1

  // The limit may fall between two ticks, and then the timer stops short of it.
  longest = tenths / tick.tenths
  if ticks <= longest { 1 } else { ticks.ceil_div(longest) }
}
