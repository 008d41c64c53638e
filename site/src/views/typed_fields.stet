// The two settings that are typed. An entry is what's typed in a field. Until it's taken, the field
// says one thing and the plan follows another, so printing has to allow for it.
import browser
import ../rules/enlarger { Enlarger, PrintLength }
import ../rules/entry { tidy_base_time, tidy_print_length }
import ../rules/time_text { tenths_text }
import ../rules/timer { Timer }
import ../state/setup

pub table Field | label: Str                     | form_id: Literal | input_id: Literal {
  base_time     | "Base time in seconds"         | "base-form"      | "base-field"
  print_length  | "Long side of the print in mm" | "length-form"    | "length-field"
}

type Seconds = Decimal(1) where 1.0 <= it <= 600.0, "Enter a time from 1 to 600 seconds."

// Each field's entry since it last took one. It's kept here so that only TypedField can change it.
// form_state.is_dirty won't do, since it goes on comparing with the old setting after another tab
// has changed it.
var entries = Map<Field, Text>()

// The fields whose entries were refused, or haven't been entered yet.
pub live untaken =
  Field.all.filter(field => @entries.get(field) is some(typed) and typed != in_use(field))

pub view TypedField(field: Field) {
  // A field only shows the sentence on its type if it's read through a form, and a refusal ends the
  // handler there.
  // allow(form-timing): the form has just one field.
  <form
    id={field.form_id}
    on.input={@entries[field] = input_of(field).value}
    on.change={form.submit()}
    on.submit={
      tidy_entry(field)
      match field {
        :base_time => set_base(form)
        :print_length => set_length(form)
      }
      _ = @entries.swap_remove(field)
      form.reset()
    }
  >
    <label>
      {field.label}
      match field {
        :base_time => <input
          id={field.input_id}
          name="base"
          inputmode="decimal"
          value={@base_seconds}
        />
        :print_length => <input
          id={field.input_id}
          name="print_length"
          inputmode="numeric"
          value={setup.enlarger.print_length}
        />
      }
    </label>
  </form>
}

live base_seconds: Seconds = Seconds.units(setup.timer.base)

fn set_base(base: Seconds) { setup.set_timer(Timer { ..setup.timer, base: base.units }) }

fn set_length(print_length: PrintLength) {
  setup.set_enlarger(Enlarger { ..setup.enlarger, print_length })
}

// A form counts zeros as decimal places, so they have to go before it reads the field.
fn tidy_entry(field: Field) {
  input = input_of(field)
  input.value = match field {
    :base_time => tidy_base_time(input.value)
    :print_length => tidy_print_length(input.value, is_comma_decimal())
  }
}

fn is_comma_decimal() -> Bool { NumberFormat(navigator.language).format(1.5).has(',') }

fn input_of(field: Field) -> HTMLInputElement {
  document.get_element_by_id(field.input_id)?.as<HTMLInputElement>()
    else panic("both fields are always drawn")
}

// This takes each good entry, and shows a bad one's refusal again if typing had cleared it.
pub fn enter_all() {
  for field in copy @untaken {
    form = input_of(field).form else panic("each field has a form")
    await form.request_submit()
  }
}

pub fn bring_into_view(field: Field) {
  Window.focus(field.input_id)
  Window.scroll_into_view(field.form_id)
}

// The setting that the plan follows, as its field would show it.
fn in_use(field: Field) -> Text {
  match field {
    :base_time => tenths_text(setup.timer.base)
    :print_length => "{setup.enlarger.print_length}"
  }
}

// What the paper says of a field whose entry is untaken.
pub fn warning_for(field: Field) -> Text {
  match field {
    :base_time => "Check the base time: this sheet is for {in_use(field)} s."
    :print_length => "Check the print's long side: these cards are for {in_use(field)} mm."
  }
}
