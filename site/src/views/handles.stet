// What makes the diagram something to draw on.
import browser
import ../bench
import ../drawing/paths
import ../drawing/placement { Placement }
import ../rules/transmission { Point }
import ../sketch

// While drawing, this makes a point's symbol a button that links can be drawn from and to.
pub view Handle(point: Point, children: view()) {
  if not sketch.is_drawing {
    children()
    return
  }
  <g
    class="handle"
    role="button"
    tabindex="0"
    aria-label={bench.unit.point_name(point)}
    aria-pressed={sketch.loose_end == point}
    on.pointerdown={
      // The zoomable frame would take this for the start of a pan.
      event.stop_propagation()
      if event.button == 0 { sketch.press(point, event.id) }
      if event.touch or event.pen { let_pointer_roam(event) }
    }
    on.pointerup={sketch.release(point, event.id)}
    on.click={if event.click_count < 2 { sketch.pick(point) }}
    on.keydown.enter={sketch.pick(point)}
    on.keydown.space.prevent={sketch.pick(point)}
  >
    children()
  </g>
}

// The browser sends all of a finger's events to what it first touched, unless it's told not to.
fn let_pointer_roam(event: PointerEvent) {
  touched = browser.event_of(event.handle)?.target?.as<browser.Element>() else return
  touched.release_pointer_capture(event.id)
}

// A line from the end that's been chosen to the pointer.
pub view RubberBand(placed: Placement, x: F64, y: F64) {
  end = sketch.loose_end else return

  // The case has no pin, since it runs along the whole of the top.
  start = placed.pins.get(end).map(pin => paths.position(pin.cell)) else "{x} 0"

  <path class="rubber-band" d="M{start}L{x} {y}"/>
}
