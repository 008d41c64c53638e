// The steps, and the timer that they're set on.
import extra/data_table
import ../rules/heights { height_text }
import ../rules/runs { Limit }
import ../rules/sheet { SheetRow, sheet_rows }
import ../rules/timer { Tick, Timer }
import ../state/job
import ../state/setup
import ./card_rack { CardPicture }
import ./typed_fields { TypedField }

pub view TimerFields() {
  <TypedField field={:base_time}/>
  <div class="pair">
    <label>
      "Timer counts in"
      <select
        value={setup.timer.tick}
        on.change={setup.set_timer(Timer { ..setup.timer, tick: value })}
      >
        for tick in Tick.all { <option value={tick.name}>{tick.label}</option> }
      </select>
    </label>
    <label>
      "Timer goes up to"
      <select value={setup.limit} on.change={setup.set_limit(value)}>
        for limit in Limit.all { <option value={limit.name}>{limit.label}</option> }
      </select>
    </label>
  </div>
}

pub view TimerSheet() {
  live columns = [
    data_table.column("title", "Step", sortable: false),
    data_table.column("times", "Set timer", sortable: false, numeric: true),
    data_table.column("total", "Total", sortable: false, numeric: true),
  ]
  live table = data_table.table(sheet_rows(job.plan, setup.limit), row => row.title, @columns)

  <data_table.Table table={@table} label="Timer sheet" cards={false} class="timer-sheet">
    view cell(row, field) {
      match field {
        "title" => <StepName row={row}/>
        "times" => <Times times={row.times}/>
        else => <span class="muted">{row.total}</span>
      }
    }
  </data_table.Table>
}

view Times(times: [Text]) {
  <strong class="time">
    for i, time in times key i {
      if i > 0 { " " }
      <span>
        {if i > 0 { "+ {time}" } else { time }}
      </span>
    }
  </strong>
}

view StepName(row: SheetRow) {
  step_card = job.card_for(row.step)

  <div class="step">
    <CardPicture cutout={step_card?.cutout}/>
    <span>
      {row.title}
      " "
      <small>
        {row.purpose}
        if step_card is some(card) {
          ", " <span class="height">{height_text(card.projection.height)}</span>
        }
      </small>
    </span>
  </div>
}
