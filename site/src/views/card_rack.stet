// Pictures of the cards to cut.
import ../rules/sheet { step_title }
import ../state/job
import ../state/setup

pub view CardRack() {
  if job.cards.is_empty() {
    <p class="empty">
      "There's nothing to cut yet. Paint part of the print, and its card appears here."
    </p>
    return
  }

  <ul class="rack">
    for card in job.cards {
      <li>
        <CardPicture step={card.step}/>
        <h3>{step_title(card.step)}</h3>
        <p class="muted">{card.describe(setup.enlarger)}</p>
      </li>
    }
  </ul>
}

// A step's card over the lit picture. The base exposure has only the light.
pub view CardPicture(step: Int) {
  margin = job.card_margin + 1
  (width, height) = (job.grid.columns + 2 * margin, job.grid.rows + 2 * margin)

  <svg class="card-picture" viewBox="{-margin} {-margin} {width} {height}" aria-hidden="true">
    <rect class="lit" width={job.grid.columns} height={job.grid.rows}/>
    if job.cards.first_where(card => card.step == step) is some(card) { <path d={card.path}/> }
    <rect class="frame" width={job.grid.columns} height={job.grid.rows}/>
  </svg>
}
