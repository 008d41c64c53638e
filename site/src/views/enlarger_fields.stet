// The settings that decide a card's size, and how soft its shadow is.
import ../rules/enlarger { Aperture, Enlarger, Lens }
import ../rules/heights { height_step, highest }
import ../state/job
import ../state/setup
import ./typed_fields { TypedField }

pub view UsualHeight() {
  now = setup.enlarger

  <label class="card-height">
    "Card height"
    <input
      type="range"
      min="0"
      max={highest}
      step={height_step}
      aria-label="Card height"
      value={now.usual_height}
      on.input={setup.set_enlarger(Enlarger { ..setup.enlarger, usual_height: value })}
    />
    <small>
      {if job.is_all_usual { now.describe_height() } else { now.describe_usual_height() }}
    </small>
  </label>
}

pub view EnlargerFields() {
  now = setup.enlarger

  <TypedField field={:print_length}/>
  <div class="pair">
    <label>
      "Lens"
      <select
        value={now.lens}
        on.change={setup.set_enlarger(Enlarger { ..setup.enlarger, lens: value })}
      >
        for lens in Lens.all { <option value={lens.name}>"{lens.millimeters} mm"</option> }
      </select>
    </label>
    <label>
      "Aperture"
      <select
        value={now.aperture}
        on.change={setup.set_enlarger(Enlarger { ..setup.enlarger, aperture: value })}
      >
        for aperture in Aperture.all { <option value={aperture.name}>{aperture.label}</option> }
      </select>
    </label>
  </div>
  <small class="muted">
    "The lens only sets how soft the edges are. The base time comes from your own test strip."
  </small>
}
