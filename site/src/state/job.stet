// The print that's being worked on, and the plan that follows from it.
import storage
import extra/undo { History }
import ../rules/areas { areas_of }
import ../rules/cards { Card, cards_of, cutouts_of, margin_for }
import ../rules/fitting { fit }
import ../rules/grid { Point }
import ../rules/heights { OwnHeight, OwnHeights }
import ../rules/lowering { Scene }
import ../rules/misses { misses_of }
import ../rules/narrow { narrow_areas_of, narrow_levels_of }
import ../rules/painting { Painting }
import ../rules/picture { Picture }
import ../rules/plan { Plan, Purpose }
import ../rules/shadows { shadows_of, soft_light }
import ../rules/stops { Level }
import ../rules/tools { Gesture }
import ../rules/work { Source, Work }
import ./decoding
import ./setup

pub data Stroke { gesture: Gesture, level: Level }

pub var history = History<Work>.new(max_steps: 200)
var decoded: (Source, Picture)? = none
pub var is_unreadable = false

// A stroke is kept apart until it ends, so one that's interrupted leaves nothing behind, and the
// plan isn't worked out again at every move.
pub var stroke: Stroke? = none

// Only `:unsent` outlasts a browser that's killed. Earlier versions of the page saved in `:local`,
// so what's there stands in until the first change.
live inherited = storage.slot("work", Work.sample())

live saved =
  storage.slot("work", @inherited.value, area: :unsent, on.outside_change: forget_history())

pub live work = @saved.value
pub live source = @work.source
pub live painting = @work.painting
pub live own_heights = @work.heights
pub live grid = @painting.grid

// This is none until the current source has been decoded.
pub live picture: Picture? = match @decoded {
  some((source, picture)) if source == @source and picture.grid == @grid => picture
  else => none
}

pub live wet_cells: List<Bool>? = if @stroke is some(stroke) and @picture is some(picture) {
  stroke.gesture.cells(picture)
} else {
  none
}

pub live level_uses = @painting.level_uses()
pub live ladder = fit(@level_uses, setup.cards, setup.tolerance)
pub live plan = Plan(@painting.levels, @ladder, setup.timer)
pub live verdicts = @plan.verdicts(@painting.levels, setup.tolerance)
pub live misses = misses_of(@painting.levels, @plan, @verdicts)

// These go by step, from the base exposure. Each is a live value so that what follows from it is
// worked out again only if it changes.
live heights = @own_heights.for_steps(@plan, setup.enlarger.usual_height)
live projections = setup.enlarger.projections_from(@heights)
live margins = @projections.map(projection => margin_for(projection))

// A card has all that a view needs to know of its shape and its height.
live cutouts = cutouts_of(@plan, @grid, @margins)
pub live cards = cards_of(@cutouts, @projections)
pub live is_all_usual = @cards.all(card => card.projection.height == setup.enlarger.usual_height)

pub live shadows = shadows_of(@plan, @grid, @projections)
pub live light = soft_light(@plan.steps, @shadows, @plan.timer)
pub live areas = areas_of(@painting)
pub live narrow_areas = narrow_areas_of(@areas, @plan, @light, setup.tolerance)
pub live narrow_levels = narrow_levels_of(@narrow_areas, @light, @plan.timer)
pub live is_all_clear = narrow.is_all_clear(@misses, @narrow_levels)

// The base exposure has none.
pub fn card_for(step: Int) -> Card? { @cards.get(step - 1) }

task decode_picture {
  restart on @source, @grid

  @is_unreadable = false
  wanted = copy @source
  found = await decoding.picture_from(wanted, @grid) catch _ {
    @is_unreadable = true
    return
  }

  @decoded = (wanted, found)
}

pub fn begin_stroke(begun: Stroke) {
  if @picture is not none { @stroke = begun }
}

pub fn extend_stroke(point: Point) {
  if edit @stroke is some(stroke) { stroke.gesture.path.push(point) }
}

pub fn end_stroke() {
  level = @stroke?.level else return
  change(Work { ..@work, painting: @painting.painted(@wet_cells else return, level) })
}

pub fn cancel_stroke() { @stroke = none }

pub fn set_height(purpose: Purpose, height: OwnHeight?) {
  var chosen = copy @own_heights
  chosen.set(purpose, height)
  change_heights(chosen)
}

pub fn lower_cards() {
  scene = Scene {
    plan: @plan,
    grid: @grid,
    areas: @areas,
    enlarger: setup.enlarger,
    tolerance: setup.tolerance,
  }

  change_heights(scene.lower_cards(@own_heights))
}

fn change_heights(take chosen: OwnHeights) {
  claim before change(changed) {
    changed.source == old @work.source and changed.painting == old @work.painting
  }

  change(Work { ..@work, heights: chosen })
}

pub fn clear() {
  replace_work(Work { source: @source, painting: Painting.blank(@grid), heights: OwnHeights {} })
}

// Unlike a stroke, this takes away all of the paint, so app.stet says when it may be called.
pub fn replace_work(take fresh: Work) { change(fresh) }

fn change(take changed: Work) {
  @stroke = none
  if changed == @work { return }
  @history.record(@work)
  @saved.set(changed)
}

// In the middle of a stroke, this takes back just that stroke.
pub fn undo() {
  if @stroke.take() is not none { return }
  var earlier = copy @work
  if @history.undo(edit earlier) { @saved.set(earlier) }
}

pub fn redo() {
  @stroke = none
  var later = copy @work
  if @history.redo(edit later) { @saved.set(later) }
}

// Once another tab has changed the work, an Undo here would erase what it did.
fn forget_history() {
  @stroke = none
  @history.clear()
}
