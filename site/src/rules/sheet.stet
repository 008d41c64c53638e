// A plan in words, as it's pinned up beside the enlarger.
import fields
import ./plan { Plan, ticks_in }
import ./runs { Limit, Runs, share }
import ./stops { signed_text }
import ./time_text { tenths_in, tenths_text, ticks_text }
import ./timer { Timer }
import ./units { ExactTime, Ticks }

const skip_it = "Too short, so skip it"

// `step` is a position in the plan's steps, and `total` includes this step's time. `times` has each
// time that the timer is set to, as in "84.0 s" or "2 × 42.0 s".
pub data SheetRow { step: Int, title: Text, purpose: Text, times: List<Text>, total: Text }
pub SheetRow is fields.Fields

// How often someone who reads "2 × 42.0 s" or "8 s" would run the timer, and for how many tenths.
spec fn runs_in(text: Str) -> (Int, Int)? {
  if tenths_in(text) is some(tenths) { return (1, tenths) }
  (count, rest) = text.cut(' ')
  (try count.to_int(), try tenths_in(try (try rest).strip_prefix("× ")))
}

// The times read back as just the runs that the ticks are shared among.
spec fn are_times_for(times: [Text], ticks: Ticks, timer: Timer, limit: Limit) -> Bool {
  shared = share(ticks, timer.tick, limit)
  times.size == shared.size and every i, runs in shared {
    runs_in(times[i]) == some((Int(runs.count), runs.ticks * timer.tick.tenths))
  }
}

// The row has its step's title, and its times read back as just the ticks that the plan gives.
spec fn is_row_for(row: SheetRow, plan: Plan, limit: Limit, position: Int) -> Bool {
  (step, tick) = (plan.steps[position], plan.timer.tick.tenths)
  row.step == position
    and row.title == step_title(position)
    and are_times_for(row.times, step.ticks, plan.timer, limit)
    and tenths_in(row.total) == some(ticks_in(plan.steps[..position + 1]) * tick)
    and (row.purpose == skip_it) == (step.ticks == 0)
}

pub fn sheet_rows(plan: Plan, limit: Limit) -> List<SheetRow> {
  claim result.size == plan.steps.size
  claim every position, row in result { is_row_for(row, plan, limit, position) }

  // The printer is never asked for a time that her dial doesn't have.
  claim every row in result {
    every time in row.times { runs_in(time) is some((_, tenths)) and limit.allows(tenths) }
  }

  var rows = List<SheetRow>()
  var elapsed = 0
  for position, step in plan.steps {
    invariant elapsed == ticks_in(plan.steps[..position]) and rows.size == position
    invariant every done, row in rows { is_row_for(row, plan, limit, done) }

    elapsed += step.ticks
    rows.push(SheetRow {
      step: position,
      title: step_title(position),
      purpose: purpose_of(plan, position),
      times: times_for(step.ticks, plan.timer, limit),
      total: ticks_text(elapsed, plan.timer.tick),
    })
  }

  rows
}

// In a shared step even a lone run has its count, so that two times can't be taken for one sum.
fn times_for(ticks: Ticks, timer: Timer, limit: Limit) -> List<Text> {
  claim are_times_for(result, ticks, timer, limit)
  claim if limit.allows(ticks * timer.tick.tenths) { result == [ticks_text(ticks, timer.tick)] }

  shared = share(ticks, timer.tick, limit)
  if shared is [only] and only.count == 1 { return [ticks_text(ticks, timer.tick)] }
  var times = List<Text>()
  for runs in shared { times.push(runs_text(runs, timer)) }
  times
}

fn runs_text(runs: Runs, timer: Timer) -> Text {
  claim runs_in(result) == some((Int(runs.count), runs.ticks * timer.tick.tenths))

  "{runs.count} × {ticks_text(runs.ticks, timer.tick)}"
}

pub fn step_title(position: Int) -> Text {
  if position == 0 { "Base exposure" } else { "Card {short_title(position)}" }
}

pub fn short_title(position: Int) -> Text {
  if position == 0 { "Base" } else { "{Char('A' + u8(position - 1))}" }
}

fn purpose_of(plan: Plan, position: Int) -> Text {
  step = plan.steps[position]
  if step.ticks == 0 { return skip_it }
  if position == 0 { return "No card" }
  purpose = plan.purpose_of(position)
  if purpose > 0 { "Burn to {signed_text(purpose)}" } else { "Dodge at {signed_text(purpose)}" }
}

// Shows how a cell's exposure adds up, as in "Base 6.0 s + A 6.0 s = 12.0 s". One step needs no
// total.
pub fn sum_text(plan: Plan, cell: Int) -> Text {
  var terms = List<Text>()
  for position, step in plan.steps {
    if step.uncovered[cell] {
      terms.push("{short_title(position)} {ticks_text(step.ticks, plan.timer.tick)}")
    }
  }

  if terms is [only] { return only }
  "{terms.join(" + ")} = {ticks_text(plan.exposures[cell], plan.timer.tick)}"
}

// What to add to a cell's sum, if its soft light is different to a tenth of a second.
pub fn soft_text(plan: Plan, cell: Int, soft_light: ExactTime) -> Text {
  tenths = soft_light.nearest_tenth()
  if tenths == plan.exposures[cell] * plan.timer.tick.tenths { return "" }
  ", about {tenths_text(tenths)} s with soft edges"
}
