// Measures a diagram for other tests. It goes by the wires' cells and the symbols' sizes, and takes
// nothing on the router's word.
import ../rules/transmission { Link, Point, Transmission }
import ./layout { Layout }
import ./paths { pitch }
import ./router { Cell }

pub const member_width = 64

// A dot, or the gap at a crossing, reaches less far than this from the middle of its cell.
const clearance = 7

pub data Step { from: Cell, to: Cell }

// `length` is how much of it can be seen, in the diagram's pixels.
pub data Span { steps: List<Step> = [], length: Int = 0 }

// The shafts that are only a wire. One that goes to the case has a symbol too.
pub fn bare_shafts(unit: Transmission) -> List<Link> {
  unit.links.filter(link => link.kind == :shaft and link.to != :case)
}

pub fn steps_of(cells: [Cell]) -> List<Step> {
  List.filled_by(cells.size - 1, at => Step { from: cells[at], to: cells[at + 1] })
}

// Each step of a link's wires, from its first end to its second.
pub fn course(plan: Layout, link: Link) -> List<Step> {
  wires = plan.nets.flat_map(net => net.wires).filter(wire => wire.link == link.id)
  wires.sorted_by(wire => wire.point != link.from).flat_map(wire => steps_of(wire.cells))
}

// The longest piece of a shaft that no other wire touches, and that no symbol or edge cuts off.
pub fn own_span(plan: Layout, shaft: Link) -> Span {
  others = plan.nets.flat_map(net => net.wires).filter(wire => wire.link != shaft.id)
  touched = Set.of(others.flat_map(wire => wire.cells))
  var longest = Span {}, piece = Span {}
  for step in course(plan, shaft) {
    (starts_touched, ends_touched) = (touched.has(step.from), touched.has(step.to))
    for along in 0..pitch {
      x = step.from.x * pitch + (step.to.x - step.from.x) * along
      y = step.from.y * pitch + (step.to.y - step.from.y) * along
      if (starts_touched and along < clearance)
          or (ends_touched and pitch - along < clearance)
          or not (clearance <= x <= plan.placed.width * pitch - clearance)
          or plan.placed.pins.any((point, pin) => covers(point, pin.cell, x, y)) {
        piece = Span {}
        continue
      }

      piece.length += 1
      if along == pitch / 2 { piece.steps.push(step) }
      if piece.length > longest.length { longest = copy piece }
    }
  }

  longest
}

// A carrier's planets count as part of its symbol.
fn covers(point: Point, cell: Cell, x: Int, y: Int) -> Bool {
  (width, height) = match point {
    :member(_, :carrier) => (member_width, 86)
    :drum(_) => (96, 26)
    else => (member_width, 28)
  }

  (x - cell.x * pitch).abs() <= width / 2 + 1 and (y - cell.y * pitch).abs() <= height / 2 + 1
}
