// The line under the print, which adds up the exposure under the pointer, or else gives a hint.
import ../rules/sheet { soft_text, sum_text }
import ../rules/stops { signed_text }
import ../rules/tools { Tool }
import ../state/hand
import ../state/job

table hint_for(tool: Tool) -> Str {
  :brush => "Pick a change from the strip, and paint it on the print. Each stop doubles the light."
  :lasso => "Draw around an area, and it fills with the change that you picked."
  :wand  => "Press on an area to fill its similar tones. Drag to take in more."
}

pub view Meter() {
  <p class="meter">
    if hand.place is some(place) {
      cell = job.grid.cell_at(place)
      level = job.painting.levels[cell]
      <b>
        if level == 0 { "Unpainted: " } else { "Painted {signed_text(level)}: " }
      </b>
      "{sum_text(job.plan, cell)}{soft_text(job.plan, cell, job.light[cell])}"
    } else {
      {hint_for(hand.tool)}
    }
  </p>
}
