// What the easel is showing.
import ../rules/preview { Light }
import ../rules/progress { steps_at }
import ../rules/shadows { soft_light }
import ../rules/units { ExactTime }
import ./job
import ./rehearsal
import ./setup

pub table Look | label: Str {
  map          | "Map"
  straight     | "Before"
  print        | "After"
  rehearsal    | "Rehearse"
}

pub var look = Look.map

pub live light = match @look {
  :straight => Light.even(job.grid)
  :map | :print => Light(job.grid, job.light, setup.timer)
  :rehearsal => Light(job.grid, light_so_far(), setup.timer)
}

fn light_so_far() -> List<ExactTime> {
  soft_light(steps_at(job.plan, rehearsal.elapsed), job.shadows, setup.timer)
}

pub fn show(chosen: Look) {
  @look = chosen
  rehearsal.seek(0)
  if chosen is :rehearsal { rehearsal.play() }
}

// Paint can't be seen in every look, so a stroke may bring back the map.
pub fn reveal_paint() {
  if @look is :straight | :rehearsal { show(:map) }
}
