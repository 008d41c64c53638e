// The grease-pencil marks on the map. They're drawn inside an <svg> that's measured in cells.
import ../rules/areas { areas_of }
import ../rules/outline { Outline }
import ../rules/stops { Level, signed_text }
import ../state/job

// An outline runs this many cells past the picture, so that no line shows along its edge.
const overrun = 3
const room_for_a_label = 2

data Patch { key level: Level, path: Text }

live patches = job.level_uses.filter(it => it.level != 0).map(it => {
  cells = job.painting.levels.map(level => level == it.level)
  Patch { level: it.level, path: Outline(job.grid, cells, overrun).path() }
})

live labeled =
  areas_of(job.painting).filter(area => area.level != 0 and area.room >= room_for_a_label)

pub view Marks() {
  for patch in @patches {
    <path class="patch" class.dodge={patch.level < 0} d={patch.path}/>
  }
  for i, area in @labeled key i {
    <g class="tag" class.dodge={area.level < 0}>
      <rect x={area.heart.x - 3.6} y={area.heart.y - 1.9} width="7.2" height="3.8" rx="1.9"/>
      <text class="level" x={area.heart.x} y={area.heart.y}>{signed_text(area.level)}</text>
    </g>
  }
}

live missed_path = Outline(job.grid, job.verdicts.map(it => it is not :on_target), overrun).path()

// `id` names the pattern, so each drawing needs its own.
pub view Hatching(id: Literal) {
  if job.misses.is_empty() { return }

  <pattern
    id={id}
    width="1.5"
    height="1.5"
    patternUnits="userSpaceOnUse"
    patternTransform="rotate(45)"
  >
    <rect class="stripe" width="0.4" height="1.5"/>
  </pattern>
  <path class="missed" fill="url(#{id})" d={@missed_path}/>
}

// The cells that the stroke in hand has covered so far.
pub view WetPaint() {
  cells = job.wet_cells else return
  level = job.stroke?.level else return

  <path
    class="wet"
    class.dodge={level < 0}
    class.erase={level == 0}
    d={Outline(job.grid, cells, overrun).path()}
  />
}
