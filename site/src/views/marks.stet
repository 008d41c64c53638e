// The grease-pencil marks on the map. They're drawn inside an <svg> that's measured in cells.
import ../rules/labels { Label, enlargement, label_height, label_width, labels_of }
import ../rules/narrow { hatched_cells }
import ../rules/outline { Outline }
import ../rules/stops { Level, signed_text }
import ../state/job

// An outline runs this many cells past the picture, so that no line shows along its edge.
const overrun = 3

data Patch { key level: Level, path: Text }

live patches = job.level_uses.filter(it => it.level != 0).map(it => {
  cells = job.painting.levels.map(level => level == it.level)
  Patch { level: it.level, path: Outline(job.grid, cells, overrun).path() }
})

live labeled = labels_of(job.painting)

pub view Marks() {
  for patch in @patches {
    <path class="patch" class.dodge={patch.level < 0} d={patch.path}/>
  }
  for i, label in @labeled key i { <Tag label={label}/> }
}

// The style sheet decides when it's enlarged, and then moves it to its other place.
view Tag(label: Label) {
  (x, y) = (label.center.x, label.center.y)

  <g
    class="tag"
    class.dodge={label.level < 0}
    style.--enlargement={enlargement}
    style.--across="{label.enlarged_center.x - x}px"
    style.--down="{label.enlarged_center.y - y}px"
  >
    <rect
      x={x - label_width / 2.0}
      y={y - label_height / 2.0}
      width={label_width}
      height={label_height}
      rx={label_height / 2.0}
    />
    <text class="level" x={x} y={y}>{signed_text(label.level)}</text>
  </g>
}

live hatched = hatched_cells(job.verdicts, job.narrow_areas)
live missed_path = Outline(job.grid, @hatched, overrun).path()

// `id` names the pattern, so each drawing needs its own.
pub view Hatching(id: Literal) {
  if job.is_all_clear { return }

  <pattern
    id={id}
    width="1.5"
    height="1.5"
    patternUnits="userSpaceOnUse"
    patternTransform="rotate(45)"
  >
    <rect class="stripe" width="0.4" height="1.5"/>
  </pattern>
  <path class="missed" fill="url(#{id})" d={@missed_path}/>
}

// The cells that the stroke in hand has covered so far.
pub view WetPaint() {
  cells = job.wet_cells else return
  level = job.stroke?.level else return

  <path
    class="wet"
    class.dodge={level < 0}
    class.erase={level == 0}
    d={Outline(job.grid, cells, overrun).path()}
  />
}
