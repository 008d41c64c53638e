// The print that's being worked on, and the plan that follows from it.
import extra/undo { History }
import ../rules/cards { cards_of, margin_for }
import ../rules/fitting { fit }
import ../rules/grid { Point }
import ../rules/misses { misses_of }
import ../rules/painting { Painting }
import ../rules/picture { Picture }
import ../rules/plan { Plan }
import ../rules/sample { sample_painting }
import ../rules/stops { Level }
import ../rules/tools { Gesture }
import ./decoding
import ./setup

pub data Stroke { gesture: Gesture, level: Level }

var finished = sample_painting()
pub var history = History<Painting>.new(max_steps: 200)
pub var picture: Picture? = none

// A stroke is kept apart until it ends, so one that's interrupted leaves nothing behind.
pub var stroke: Stroke? = none

pub live painting = if @stroke is some(stroke) and @picture is some(picture) {
  @finished.painted(stroke.gesture.cells(picture), stroke.level)
} else {
  @finished
}

pub live grid = @finished.grid
pub live level_uses = @painting.level_uses()
pub live ladder = fit(@level_uses, setup.cards, setup.tolerance)
pub live plan = Plan(@painting.levels, @ladder, setup.timer)
pub live verdicts = @plan.verdicts(@painting.levels, setup.tolerance)
pub live misses = misses_of(@painting.levels, @plan, @verdicts)
pub live card_margin = margin_for(setup.enlarger)
pub live cards = cards_of(@plan, @grid, @card_margin)

task load_picture { @picture = await decoding.load_sample(@grid) }

pub fn begin_stroke(begun: Stroke) {
  if @picture is not none { @stroke = begun }
}

pub fn extend_stroke(point: Point) {
  if edit @stroke is some(stroke) { stroke.gesture.path.push(point) }
}

pub fn end_stroke() { repaint(@painting) }
pub fn cancel_stroke() { @stroke = none }
pub fn clear() { repaint(Painting.blank(@grid)) }

fn repaint(take changed: Painting) {
  @stroke = none
  if changed == @finished { return }
  @history.record(@finished)
  @finished = changed
}

// In the middle of a stroke, this takes back just that stroke.
pub fn undo() {
  if @stroke.take() is none { @history.undo(edit @finished) }
}

pub fn redo() {
  @stroke = none
  @history.redo(edit @finished)
}
