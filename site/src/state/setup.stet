// The settings, which are kept in the browser. Each has a live value, so that changing one doesn't
// redo the work that follows from another.
import storage
import ../rules/enlarger { Enlarger }
import ../rules/fitting { CardCount }
import ../rules/runs { Limit }
import ../rules/settings { Settings }
import ../rules/stops { Tolerance }
import ../rules/timer { Timer }

// As with the work, `:local` has only what an earlier version of the page saved.
live inherited = storage.slot("settings", Settings {})
live saved = storage.slot("settings", @inherited.value, area: :unsent)

pub live settings = @saved.value
pub live timer = @settings.timer
pub live limit = @settings.limit
pub live cards = @settings.cards
pub live tolerance = @settings.tolerance
pub live enlarger = @settings.enlarger

pub fn set_timer(chosen: Timer) { @saved.change(it => it.timer = chosen) }
pub fn set_limit(chosen: Limit) { @saved.change(it => it.limit = chosen) }
pub fn set_cards(chosen: CardCount) { @saved.change(it => it.cards = chosen) }
pub fn set_tolerance(chosen: Tolerance) { @saved.change(it => it.tolerance = chosen) }
pub fn set_enlarger(chosen: Enlarger) { @saved.change(it => it.enlarger = chosen) }
