// The levels to paint with, laid out like a test strip.
import ../rules/stops { Level, signed_text }
import ../rules/time_text { ticks_text }
import ../state/hand
import ../state/setup

fn name_of(level: Level) -> Text {
  if level == 0 { return "Erase to 0" }
  "{if level < 0 { "Dodge" } else { "Burn" }} {signed_text(level)}"
}

pub view TestStrip() {
  <div class="strip" role="group" aria-label="Stops to paint with">
    <Swatches caption="Dodge: lighter" levels={hand.palette.filter(it => it < 0)} class="dodges"/>
    <Swatches caption="Erase" levels={[0]} class="eraser"/>
    <Swatches caption="Burn: darker" levels={hand.palette.filter(it => it > 0)} class="burns"/>
  </div>
}

view Swatches(caption: Str, levels: [Level], ...div) {
  <div style.--count={levels.size} ...>
    <span class="caption">{caption}</span>
    for level in levels {
      <button
        class="plain"
        class.pale={level <= 0}
        style.background-color="hsl(30 4% {56 - level * 4 / 3}%)"
        aria-label={name_of(level)}
        aria-pressed={hand.level == level}
        on.click={hand.choose_level(level)}
      >
        <b>{signed_text(level)}</b>
        " "
        <small>{ticks_text(setup.timer.ticks_for(level), setup.timer.tick)}</small>
      </button>
    }
  </div>
}
