// A plan in words, as it's pinned up beside the enlarger.
import fields
import ./plan { Plan }
import ./stops { signed_text }

// `step` is a position in the plan's steps, and `total` includes this step's time.
pub data SheetRow { step: Int, title: Text, purpose: Text, time: Text, total: Text }
pub SheetRow is fields.Fields

pub fn sheet_rows(plan: Plan) -> List<SheetRow> {
  var rows = List<SheetRow>()
  var elapsed = 0
  for position, step in plan.steps {
    elapsed += step.ticks
    rows.push(SheetRow {
      step: position,
      title: step_title(position),
      purpose: purpose_of(plan, position),
      time: plan.timer.time_text(step.ticks),
      total: plan.timer.time_text(elapsed),
    })
  }

  rows
}

pub fn step_title(position: Int) -> Text {
  if position == 0 { "Base exposure" } else { "Card {short_title(position)}" }
}

pub fn short_title(position: Int) -> Text {
  if position == 0 { "Base" } else { "{Char('A' + u8(position - 1))}" }
}

fn purpose_of(plan: Plan, position: Int) -> Text {
  step = plan.steps[position]
  if step.ticks == 0 { return "Too short, so skip it" }
  if position == 0 { return "No card" }
  if step.level > 0 { return "Burn to {signed_text(step.level)}" }
  "Dodge at {signed_text(plan.steps[position - 1].level)}"
}

// Shows how a cell's exposure adds up, as in "Base 6.0 s + A 6.0 s = 12.0 s".
pub fn sum_text(plan: Plan, cell: Int) -> Text {
  var terms = List<Text>()
  for position, step in plan.steps {
    if step.uncovered[cell] {
      terms.push("{short_title(position)} {plan.timer.time_text(step.ticks)}")
    }
  }

  "{terms.join(" + ")} = {plan.timer.time_text(plan.exposures[cell])}"
}
