// The settings, each of which can be followed by itself.
import ../rules/enlarger { Enlarger }
import ../rules/fitting { CardCount }
import ../rules/settings { Settings }
import ../rules/stops { Tolerance }
import ../rules/timer { Timer }

pub var settings = Settings {}

pub live timer = @settings.timer
pub live cards = @settings.cards
pub live tolerance = @settings.tolerance
pub live enlarger = @settings.enlarger

pub fn set_timer(chosen: Timer) { @settings.timer = chosen }
pub fn set_cards(chosen: CardCount) { @settings.cards = chosen }
pub fn set_tolerance(chosen: Tolerance) { @settings.tolerance = chosen }
pub fn set_enlarger(chosen: Enlarger) { @settings.enlarger = chosen }
