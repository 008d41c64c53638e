// What the easel is showing.
import ../rules/preview { Light }
import ./job
import ./setup

pub table Look | label: Str {
  map          | "Map"
  print        | "After"
  straight     | "Before"
}

pub var look = Look.map

pub fn show(chosen: Look) { @look = chosen }

pub live light = if @look is :straight {
  Light.even(job.grid)
} else {
  Light(job.grid, job.plan.exposures, job.plan.timer).softened(setup.enlarger.blur_radius())
}

// Paint can't be seen on the straight print, so a stroke brings back the map.
pub fn reveal_paint() {
  if @look is :straight { @look = :map }
}
