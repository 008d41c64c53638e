// A plan in words, as it's pinned up beside the enlarger.
import fields
import ./plan { Plan, ticks_in }
import ./stops { signed_text, unit_ratio }
import ./timer { tenths_in, tenths_text }

const skip_it = "Too short, so skip it"

// `step` is a position in the plan's steps, and `total` includes this step's time.
pub data SheetRow { step: Int, title: Text, purpose: Text, time: Text, total: Text }
pub SheetRow is fields.Fields

// The row has its step's title, and its times read back as just the ticks that the plan gives.
spec fn is_row_for(row: SheetRow, plan: Plan, position: Int) -> Bool {
  (step, tick) = (plan.steps[position], plan.timer.tick.tenths)
  row.step == position
    and row.title == step_title(position)
    and tenths_in(row.time) == some(step.ticks * tick)
    and tenths_in(row.total) == some(ticks_in(plan.steps[..position + 1]) * tick)
    and (row.purpose == skip_it) == (step.ticks == 0)
}

pub fn sheet_rows(plan: Plan) -> List<SheetRow> {
  claim result.size == plan.steps.size
  claim every position, row in result { is_row_for(row, plan, position) }

  var rows = List<SheetRow>()
  var elapsed = 0
  for position, step in plan.steps {
    invariant elapsed == ticks_in(plan.steps[..position]) and rows.size == position
    invariant every done, row in rows { is_row_for(row, plan, done) }

    elapsed += step.ticks
    rows.push(SheetRow {
      step: position,
      title: step_title(position),
      purpose: purpose_of(plan, position),
      time: plan.timer.time_text(step.ticks),
      total: plan.timer.time_text(elapsed),
    })
  }

  rows
}

pub fn step_title(position: Int) -> Text {
  if position == 0 { "Base exposure" } else { "Card {short_title(position)}" }
}

pub fn short_title(position: Int) -> Text {
  if position == 0 { "Base" } else { "{Char('A' + u8(position - 1))}" }
}

fn purpose_of(plan: Plan, position: Int) -> Text {
  step = plan.steps[position]
  if step.ticks == 0 { return skip_it }
  if position == 0 { return "No card" }
  purpose = plan.purpose_of(position)
  if purpose > 0 { "Burn to {signed_text(purpose)}" } else { "Dodge at {signed_text(purpose)}" }
}

// Shows how a cell's exposure adds up, as in "Base 6.0 s + A 6.0 s = 12.0 s". One step needs no
// total.
pub fn sum_text(plan: Plan, cell: Int) -> Text {
  var terms = List<Text>()
  for position, step in plan.steps {
    if step.uncovered[cell] {
      terms.push("{short_title(position)} {plan.timer.time_text(step.ticks)}")
    }
  }

  if terms is [only] { return only }
  "{terms.join(" + ")} = {plan.timer.time_text(plan.exposures[cell])}"
}

// What to add to a cell's sum, if its soft light is different to a tenth of a second.
pub fn soft_text(plan: Plan, cell: Int, soft_light: Int) -> Text {
  tenths = (soft_light + unit_ratio / 2) / unit_ratio
  if tenths == plan.exposures[cell] * plan.timer.tick.tenths { return "" }
  ", about {tenths_text(tenths)} s with soft edges"
}
