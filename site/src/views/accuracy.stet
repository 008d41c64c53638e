// How closely the plan follows the painting.
import icons { Icon }
import ../rules/fitting { most_cards }
import ../rules/remedy { remedy_for }
import ../rules/stops { Tolerance, unsigned_text }
import ../state/job
import ../state/setup

const tolerances: List<Tolerance> = [1, 2, 3, 4, 6]

pub view AccuracyFields() {
  <div class="pair">
    <label>
      "Cut no more than"
      <select value={setup.cards} on.change={setup.set_cards(value)}>
        for count in 1..=most_cards {
          <option value="{count}">{count.with_noun("card", "cards")}</option>
        }
      </select>
    </label>
    <label>
      "Tolerance"
      <select value={setup.tolerance} on.change={setup.set_tolerance(value)}>
        for choice in tolerances {
          <option value="{choice}">"{unsigned_text(choice)} stop"</option>
        }
      </select>
    </label>
  </div>
}

// `children` is drawn under the list of what's hatched, if anything is.
pub view Accuracy(children: view()) {
  tolerance = "{unsigned_text(setup.tolerance)} stop"

  <div class="accuracy" class.missed={not job.is_all_clear} role="status">
    if job.is_all_clear {
      <p><Icon name={icons.check}/>"Every area is within {tolerance} of its target."</p>
    } else {
      <p><HatchingKey/>"Hatched areas miss by more than {tolerance}."</p>
      <ul>
        for miss in job.misses { <li>{miss.describe(setup.timer)}</li> }
        for narrow in job.narrow_levels { <li>{narrow.describe(setup.timer)}</li> }
      </ul>
      children()
    }
  </div>
}

// Its stripes are lines, since a background may not be printed.
view HatchingKey() {
  <svg class="hatching" viewBox="0 0 14 14" aria-hidden="true">
    <path d="M0 7L7 0M0 14L14 0M7 14L14 7"/>
  </svg>
}

pub view Remedy() {
  if not job.misses.is_empty() { <RemedyForMisses/> }
  if not job.narrow_levels.is_empty() {
    <div class="remedy">
      <button class="small" on.click={job.lower_cards()}>"Lower the cards"</button>
    </div>
  }
}

view RemedyForMisses() {
  <div class="remedy">
    match remedy_for(job.level_uses, setup.settings) {
      :more_cards(count) => <button class="small" on.click={setup.set_cards(count)}>
        "Fix it with {count} cards"
      </button>
      :longer_base_time => "The timer is too coarse for such short times. Stop the lens down, and use a longer base time."
      :fewer_levels => "Even {most_cards} cards aren't enough. Paint with fewer values, or allow a wider tolerance."
    }
  </div>
}
