// The tool that's in the printer's hand, and where it is.
import ../rules/grid { Point }
import ../rules/stops { Level }
import ../rules/tools { Gesture, Tool }
import ./job { Stroke }
import ./showing

pub const palette: List<Level> = [-24, -18, -12, -8, -6, -4, 0, 4, 6, 8, 12, 18, 24, 30, 36]
pub const thinnest = 3
pub const widest = 40

pub type Device = pointer(id: Int) | keyboard

pub var tool = Tool.brush
pub var level: Level = 12

// The brush's diameter, in cells.
pub var width = 12
pub var place: Point? = none

// Only the device that began a stroke can move it or end it, so a second finger does no harm.
var owner = Device.keyboard

pub live radius = F64(@width) / 2.0

pub fn choose_tool(chosen: Tool) { @tool = chosen }
pub fn choose_level(chosen: Level) { @level = chosen }
pub fn resize(chosen: Int) { @width = chosen.clamp(thinnest, widest) }

pub fn shift_level(places: Int) {
  position = palette.find(@level) else panic("levels are chosen from the palette")
  @level = palette[(position + places).clamp(0, palette.size - 1)]
}

// The keys' stroke isn't held down, so it's easily left unfinished, and a pointer takes over from
// it.
pub fn press(device: Device, point: Point) {
  if @owner is :keyboard { job.cancel_stroke() }
  if job.stroke is not none { return }
  showing.reveal_paint()
  @owner = device
  @place = point
  gesture = Gesture { tool: @tool, radius: @radius, path: [point] }
  job.begin_stroke(Stroke { gesture, level: @level })
}

pub fn move(device: Device, point: Point) {
  if job.stroke is not none and device != @owner { return }
  @place = point
  job.extend_stroke(point)
}

pub fn release(device: Device) {
  if device == @owner { job.end_stroke() }
}

pub fn interrupt(device: Device) {
  if device == @owner { job.cancel_stroke() }
  leave()
}

pub fn leave() {
  if job.stroke is none { @place = none }
}

live keyboard_place = @place
  else Point { x: F64(job.grid.columns) / 2.0, y: F64(job.grid.rows) / 2.0 }

pub fn nudge(across: F64, down: F64) {
  x = (@keyboard_place.x + across).clamp(0.0, F64(job.grid.columns))
  y = (@keyboard_place.y + down).clamp(0.0, F64(job.grid.rows))
  move(:keyboard, Point { x, y })
}

pub fn press_or_release() {
  if job.stroke is none { press(:keyboard, @keyboard_place) } else { release(:keyboard) }
}
