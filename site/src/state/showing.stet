// What the easel is showing.
import ../rules/preview { Light }
import ../rules/progress { exposures_at }
import ./job
import ./rehearsal
import ./setup

pub table Look | label: Str {
  map          | "Map"
  straight     | "Before"
  print        | "After"
  rehearsal    | "Rehearse"
}

pub var look = Look.map

pub live light = match @look {
  :straight => Light.even(job.grid)
  :map | :print => soft_light(job.plan.exposures)
  :rehearsal => soft_light(exposures_at(job.plan, rehearsal.elapsed))
}

fn soft_light(exposures: [Size]) -> Light {
  Light(job.grid, exposures, job.plan.timer).softened(setup.enlarger.blur_radius())
}

pub fn show(chosen: Look) {
  @look = chosen
  rehearsal.seek(0)
  if chosen is :rehearsal { rehearsal.play() }
}

// Paint can't be seen in every look, so a stroke may bring back the map.
pub fn reveal_paint() {
  if @look is :straight | :rehearsal { show(:map) }
}
