// Pictures of the cards to cut.
import ../rules/cards { Cutout, least_margin }
import ../rules/heights { choices }
import ../rules/sheet { step_title }
import ../state/job

pub view CardRack() {
  if job.cards.is_empty() {
    <p class="empty">
      "There's nothing to cut yet. Paint part of the print, and its card appears here."
    </p>
    return
  }

  <ul class="rack">
    for card in job.cards {
      <li>
        <CardPicture cutout={card.cutout}/>
        <h3>{step_title(card.step)}</h3>
        <p class="muted">{card.describe()}</p>
        <HeightField step={card.step}/>
      </li>
    }
  </ul>
}

view HeightField(step: Int) {
  purpose = job.plan.purpose_of(step)

  <label>
    "Height"
    <select
      aria-label="Height of {step_title(step)}"
      value={job.own_heights.get(purpose)}
      on.change={job.set_height(purpose, value)}
    >
      <option value="">"Usual"</option>
      for height in choices { <option value="{height}">"{height}%"</option> }
    </select>
  </label>
}

// A card over the lit picture. The base exposure has only the light.
pub view CardPicture(cutout: Cutout?) {
  margin = (cutout?.margin else least_margin) + 1
  (width, height) = (job.grid.columns + 2 * margin, job.grid.rows + 2 * margin)

  <svg class="card-picture" viewBox="{-margin} {-margin} {width} {height}" aria-hidden="true">
    <rect class="lit" width={job.grid.columns} height={job.grid.rows}/>
    if cutout is some(shape) { <path d={shape.path}/> }
    <rect class="frame" width={job.grid.columns} height={job.grid.rows}/>
  </svg>
}
