// Lays a transmission out as a diagram, so that nobody has to arrange one by hand.
import ../rules/transmission { Link, LinkId, Point, Transmission }
import ./placement { Placement, leg_row, member_gap }
import ./router { Cell, Grid, Pin }

// A shaft, or one leg of a clutch or a brake. It turns with `point`, and its cells run in the
// direction from its link's first end to its second.
pub data Wire { link: LinkId, point: Point, cells: List<Cell> }

// Wires that turn as one, since shafts join their points. They're listed from the bottom up, with
// the shafts on top, since a shaft has no symbol to click if its wire is covered.
pub data Net { wires: List<Wire> }

// `has_clash` is true if there was no way to keep every net apart from the others.
pub data Layout { placed: Placement, nets: List<Net>, has_clash: Bool }

pub fn of(unit: Transmission) -> Layout {
  for slack in [0, 1, 3] {
    layout = with_slack(unit, slack)
    if not layout.has_clash { return layout }
  }

  with_slack(unit, 8)
}

// The cells where three or four of the net's branches meet.
pub fn Net.joints(self) -> List<Cell> {
  var neighbors = Map<Cell, Set<Cell>>()
  for wire in @wires {
    for at in 1..wire.cells.size {
      neighbors.get_or_insert(wire.cells[at - 1], Set()).add(wire.cells[at])
      neighbors.get_or_insert(wire.cells[at], Set()).add(wire.cells[at - 1])
    }
  }

  neighbors.keys().filter(cell => neighbors[cell].size > 2)
}

fn with_slack(unit: Transmission, slack: Int) -> Layout {
  placed = placement.place(unit, slack)
  net_of = net_numbers(unit)
  var grid = obstacles(placed)
  legs = unit.links.sorted_by(link => link.kind != :shaft).flat_map(link => legs_of(placed, link))
  for leg in legs {
    for pin in [leg.from, leg.to] {
      for door in doors(pin) { grid.reserve(door, net_of[leg.point]) }
    }
  }

  var nets = Map<Int, Net>()
  for leg in legs {
    net = net_of[leg.point]
    wire = Wire { link: leg.link, point: leg.point, cells: grid.route(net, leg.from, leg.to) }
    nets.get_or_insert(net, Net { wires: [] }).wires.insert(0, wire)
  }

  Layout { placed, nets: nets.values(), has_clash: grid.has_clash }
}

// Gives the same number to the points that shafts join.
fn net_numbers(unit: Transmission) -> Map<Point, Int> {
  var numbers = Map<Point, Int>()
  for number, point in unit.turning_points() { numbers[point] = number }
  for link in unit.links {
    if link.kind != :shaft or link.to == :case { continue }
    (kept, merged) = (numbers[link.from], numbers[link.to])
    for point in numbers.keys() {
      if numbers[point] == merged { numbers[point] = kept }
    }
  }

  numbers
}

fn obstacles(placed: Placement) -> Grid {
  var grid = Grid(placed.width + 1, placed.axis_row + 1)
  for y in 0..=leg_row {
    for x in 0..=placed.width { grid.block(Pin { cell: Cell { x, y } }) }
  }

  for point, pin in placed.pins {
    // The planets fill the rows above and below their carrier.
    rows = if point is :member(_, :carrier) { member_gap - 1 } else { 0 }
    for y in pin.cell.y - rows..=pin.cell.y + rows {
      grid.block(Pin { ..pin, cell: Cell { ..pin.cell, y } })
    }
  }

  grid
}

// The cells by which wires are sure to be able to reach a pin.
fn doors(pin: Pin) -> List<Cell> {
  (x, y) = (pin.cell.x, pin.cell.y)
  if y == leg_row { return [Cell { x, y: y + 1 }] }
  [Cell { x: x - pin.reach - 1, y }, Cell { x: x + pin.reach + 1, y }]
}

data Leg { link: LinkId, point: Point, from: Pin, to: Pin }

fn legs_of(placed: Placement, link: Link) -> List<Leg> {
  (id, start) = (link.id, placed.pins[link.from])
  x = placed.link_columns.get(id)
    else return [Leg { link: id, point: link.from, from: start, to: placed.pins[link.to] }]

  if link.to == :case {
    return [Leg { link: id, point: link.from, from: start, to: leg_pin(x) }]
  }

  [
    Leg { link: id, point: link.from, from: start, to: leg_pin(x - 1) },
    Leg { link: id, point: link.to, from: leg_pin(x + 1), to: placed.pins[link.to] },
  ]
}

fn leg_pin(x: Int) -> Pin { Pin { cell: Cell { x, y: leg_row } } }
