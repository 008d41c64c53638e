// The print, with the surface over it that takes the paint.
import ../rules/grid { Point }
import ../rules/outline { Outline }
import ../state/hand
import ../state/job
import ../state/showing
import ./marks { Hatching, Marks, WetPaint }
import ./print_canvas { PrintCanvas }
import ./transport { CardShadow }

fn point_of(event: PointerEvent) -> Point {
  Point {
    x: event.x / event.width * F64(job.grid.columns),
    y: event.y / event.height * F64(job.grid.rows),
  }
}

fn steer(event: KeyEvent) {
  if event.alt or event.ctrl or event.meta { return }
  distance = if event.shift { 10.0 } else { 1.0 }
  match event.key {
    "ArrowLeft" => hand.nudge(-distance, 0.0)
    "ArrowRight" => hand.nudge(distance, 0.0)
    "ArrowUp" => hand.nudge(0.0, -distance)
    "ArrowDown" => hand.nudge(0.0, distance)
    " " => if not event.repeat { hand.press_or_release() }
    else => return
  }

  event.prevent_default()
}

pub view Easel() {
  <div class="easel">
    <div class="paper" style.--shape={job.grid.shape()}>
      <PrintCanvas id="print" light={showing.light} aria-label="The predicted print"/>
      <svg
        id="surface"
        viewBox="0 0 {job.grid.columns} {job.grid.rows}"
        role="application"
        aria-label="Painting surface. The arrow keys move, and Space starts or ends a stroke."
        tabindex="0"
        on.pointerdown={if event.button == 0 { hand.press(:pointer(event.id), point_of(event)) }}
        on.pointermove={hand.move(:pointer(event.id), point_of(event))}
        on.pointerup={hand.release(:pointer(event.id))}
        on.pointercancel={hand.interrupt(:pointer(event.id))}
        on.pointerleave={hand.leave()}
        on.keydown={steer(event)}
        on.blur={hand.interrupt(:keyboard)}
      >
        if showing.look is :map {
          <Hatching id="hatching"/>
          <Marks/>
        }
        if showing.look is :rehearsal { <CardShadow/> }
        <WetPaint/>
        <Cursor/>
      </svg>
      if job.is_unreadable {
        <p class="alert danger" role="alert">
          "The picture couldn't be loaded. Reload the page, or open another."
        </p>
      }
    </div>
  </div>
}

view Cursor() {
  if job.stroke is some(stroke) and stroke.gesture.tool is :lasso {
    <path class="cursor" d={Outline { loops: [stroke.gesture.path] }.path()}/>
  }
  if hand.place is some(place) {
    <circle
      class="cursor"
      cx={place.x}
      cy={place.y}
      r={if hand.tool is :brush { hand.radius } else { 0.6 }}
    />
  }
}
