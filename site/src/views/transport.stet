// The rehearsal's timer and controls, and the shadow of the card that's being held.
import icons { Icon }
import ../rules/sheet { short_title, step_title }
import ../rules/time_text { ticks_text }
import ../state/job
import ../state/rehearsal
import ../state/setup

pub view Transport() {
  <div class="transport">
    <button on.click={if rehearsal.is_playing { rehearsal.pause() } else { rehearsal.play() }}>
      if rehearsal.is_playing {
        <Icon name={icons.pause}/>"Pause"
      } else {
        <Icon name={icons.play}/>"Play"
      }
    </button>
    <div class="timeline">
      <div class="spans" aria-hidden="true">
        for i, step in job.plan.steps key i {
          <span style.flex-grow={step.ticks} class.current={rehearsal.current?.step == i}>
            {short_title(i)}
          </span>
        }
      </div>
      <input
        type="range"
        aria-label="Time so far"
        aria-valuetext={ticks_text(rehearsal.elapsed, setup.timer.tick)}
        min="0"
        max={rehearsal.total}
        value={rehearsal.elapsed}
        on.input={rehearsal.seek(value)}
      />
    </div>
    <p role="timer">
      if rehearsal.current is some(current) {
        "{step_title(current.step)} " <b>{ticks_text(current.ticks_left, setup.timer.tick)}</b>
      } else {
        "Finished in " <b>{ticks_text(rehearsal.total, setup.timer.tick)}</b>
      }
    </p>
  </div>
}

// It's drawn inside an <svg> that's measured in cells.
pub view CardShadow() {
  step = rehearsal.current?.step else return
  card = job.card_for(step) else return

  // A disc's standard deviation is half its radius.
  <filter id="penumbra" filterUnits="userSpaceOnUse">
    <feGaussianBlur stdDeviation={card.projection.blur_radius() / 2.0}/>
  </filter>
  <path class="shadow" filter="url(#penumbra)" d={card.cutout.path}/>
}
