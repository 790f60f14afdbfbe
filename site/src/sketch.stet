// The tool that's in the rebuilder's hand, and the link that he's halfway through drawing.
import widgets/toasts
import ./bench
import ./rules/editing { Item }
import ./rules/transmission { Kind, Part, Point }

pub table Mode | label: Str {
  draw         | "Draw"
  road_test    | "Road test"
}

// Where a drag began, and the id of the mouse or the finger that's making it.
data Press { point: Point, pointer: Int }

pub var mode = if bench.unit.links.is_empty() { Mode.draw } else { Mode.road_test }
pub var tool = Kind.shaft
pub var selected: Item? = none

// A link is drawn either by picking its ends in turn, or by dragging from one to the other.
pub var picked: Point? = none
var pressed: Press? = none

pub live is_drawing = @mode == :draw
pub live is_dragging = @pressed is not none
pub live loose_end = if @pressed is some(held) { held.point } else { @picked }

// After an Undo, or in another transmission, the point that was picked may not be there.
task forget_loose_end {
  restart on bench.hardware

  cancel()
}

pub fn switch_to(next: Mode) {
  cancel()
  (@mode, @selected) = (next, none)
}

pub fn take_tool(kind: Kind) {
  cancel()
  @tool = kind
}

pub fn select(item: Item?) { @selected = item }

pub fn is_selected(part: Part) -> Bool {
  match part {
    :gearset(id) => @selected == Item.gearset(id)
    :link(id) => @selected == Item.link(id)
  }
}

pub fn cancel() { (@picked, @pressed) = (none, none) }

pub fn pick(point: Point) {
  if @tool is :brake | :band {
    if point == :case {
      toasts.show("Click the member that it should hold.")
    } else {
      join(point, :case)
    }
  } else if @picked is some(first) {
    if first == point { cancel() } else { join(first, point) }
  } else {
    @picked = point
  }
}

// A second finger doesn't take over a drag, or end it.
pub fn press(point: Point, pointer: Int) {
  if @pressed is none or @pressed?.pointer == pointer { @pressed = Press { point, pointer } }
}

// Ends a drag. `point` is what the pointer is over, if anything.
pub fn release(point: Point?, pointer: Int) {
  if @pressed?.pointer != pointer { return }
  first = @pressed.take()?.point else return
  if point is some(second) and second != first { join(first, second) }
}

fn join(from: Point, to: Point) {
  cancel()
  if bench.make(:add_link(@tool, from, to)) {
    @selected = bench.unit.links.last().map(link => Item.link(link.id))
  }
}
