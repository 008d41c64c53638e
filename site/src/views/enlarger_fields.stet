// The settings that decide a card's size, and how soft its shadow is.
import browser
import ../rules/enlarger { Aperture, Enlarger, Lens, PrintLength }
import ../rules/entry { without_zero_decimals }
import ../state/entries { Entry }
import ../state/job
import ../state/setup

pub view CardHeight() {
  now = setup.enlarger

  <label class="card-height">
    "Card height"
    <input
      type="range"
      min="0"
      max="70"
      step="5"
      aria-label="Card height"
      value={now.card_height}
      on.input={setup.set_enlarger(Enlarger { ..setup.enlarger, card_height: value })}
    />
    <small>
      {if job.is_all_usual { now.describe_height() } else { now.describe_usual_height() }}
    </small>
  </label>
}

fn set_length(print_length: PrintLength) {
  setup.set_enlarger(Enlarger { ..setup.enlarger, print_length })
}

// A form refuses "240.0" as a whole number, so the zeros have to go before it reads the field.
fn drop_zero_decimals() {
  field = entries.field_of(:print_length)
  is_comma_decimal = NumberFormat(navigator.language).format(1.5).has(',')
  field.value = without_zero_decimals(field.value, is_comma_decimal)
}

pub view EnlargerFields() {
  now = setup.enlarger

  // A field only shows the sentence on its type if it's read through a form.
  // allow(form-timing): the form has just one field.
  <form
    id={Entry.print_length.form_id}
    on.input={entries.note_typed(:print_length)}
    on.change={form.submit()}
    on.submit={
      drop_zero_decimals()
      set_length(form)
      entries.note_taken(:print_length)
      form.reset()
    }
  >
    <label>
      "Long side of the print in mm"
      <input
        id={Entry.print_length.field_id}
        name="print_length"
        inputmode="numeric"
        value={now.print_length}
      />
    </label>
  </form>
  <div class="pair">
    <label>
      "Lens"
      <select
        value={now.lens}
        on.change={setup.set_enlarger(Enlarger { ..setup.enlarger, lens: value })}
      >
        for lens in Lens.all { <option value={lens.name}>"{lens.millimeters} mm"</option> }
      </select>
    </label>
    <label>
      "Aperture"
      <select
        value={now.aperture}
        on.change={setup.set_enlarger(Enlarger { ..setup.enlarger, aperture: value })}
      >
        for aperture in Aperture.all { <option value={aperture.name}>{aperture.label}</option> }
      </select>
    </label>
  </div>
  <small class="muted">
    "The lens only sets how soft the edges are. The base time comes from your own test strip."
  </small>
}
