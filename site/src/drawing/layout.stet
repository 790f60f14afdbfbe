// Lays a transmission out as a diagram, so that nobody has to arrange one by hand.
import ../rules/transmission { Link, LinkId, Point, Transmission }
import ./placement { Placement, has_symbol, leg_row, member_gap }
import ./router { Cell, Grid, Pin, Terminal }

// One leg of a link. It turns with `point`, and its cells run in the direction from its link's
// first end to its second. A leg ends at its link's symbol. A shaft has none unless it goes to the
// case, so its two legs meet, in a span that's the shaft's alone.
pub data Wire { link: LinkId, is_shaft: Bool, point: Point, cells: List<Cell> }

// The wires of one point. No others may run together, so the only way from one point to another is
// through a link's symbol or its span. `crossings` are where they pass over an earlier net.
pub data Net { wires: List<Wire>, crossings: List<Cell> = [] }

// `clash` is the first link that couldn't be kept apart from the other nets, if there is one.
pub data Layout { placed: Placement, nets: List<Net>, clash: LinkId? }

// The slack of each try, until no wires clash. Slack makes everything smaller on the screen, so the
// tries start with none, and 1 gets a second try in case a new order is enough. Each try lays every
// wire again, so the last ones take longer strides. The last resort is drawn even if it clashes.
const slacks = [0, 1, 1, 2, 3, 4, 6]
const last_resort_slack = 8

pub fn of(unit: Transmission) -> Layout {
  var order = unit.links.sorted_by(link => link.kind != :shaft)
  for slack in slacks {
    layout = with_slack(unit, order, slack)
    clash = layout.clash else return layout

    // More room doesn't help a link whose pin the others have walled in, so it also goes first.
    order.sort_by(link => link.id != clash)
  }

  with_slack(unit, order, last_resort_slack)
}

pub fn Layout.legs(self, link: LinkId) -> List<Wire> {
  @nets.flat_map(net => net.wires.filter(wire => wire.link == link))
}

// The cells where three or four of the net's branches meet.
pub fn Net.joints(self) -> List<Cell> {
  var neighbors = Map<Cell, Set<Cell>>()
  for wire in @wires {
    for at in 1..wire.cells.size {
      neighbors.get_or_insert(wire.cells[at - 1], Set()).add(wire.cells[at])
      neighbors.get_or_insert(wire.cells[at], Set()).add(wire.cells[at - 1])
    }
  }

  neighbors.keys().filter(cell => neighbors[cell].size > 2)
}

// `order` has the links in the order in which to lay their wires.
fn with_slack(unit: Transmission, order: [Link], slack: Int) -> Layout {
  placed = placement.of(unit, slack)
  var ends = Map<Point, Terminal>()
  for net, point in unit.turning_points() {
    link_count = unit.links.count(link => link.touches(point))
    ends[point] = Terminal { net, pin: placed.pins[point], link_count }
  }

  var grid = obstacles(placed)
  for (point, pin) in order.flat_map(link => pins_of(placed, link)) {
    for door in doors(pin) { grid.reserve(door, ends[point].net) }
  }

  var wires = List<Wire>(), clash: LinkId? = none
  for link in order {
    is_shaft = link.kind == :shaft
    if has_symbol(link) {
      for leg in legs_of(placed, link) {
        cells = grid.route(ends[leg.point].net, leg.from, leg.to)
        wires.push(Wire { link: link.id, is_shaft, point: leg.point, cells })
      }
    } else {
      (first, second) = grid.connect(ends[link.from], ends[link.to])
      wires.push(Wire { link: link.id, is_shaft, point: link.from, cells: first })
      wires.push(Wire { link: link.id, is_shaft, point: link.to, cells: second })
    }

    if grid.has_clash and clash is none { clash = link.id }
  }

  Layout { placed, nets: nets_of(wires), clash }
}

fn nets_of(wires: [Wire]) -> List<Net> {
  var nets = Map<Point, Net>()
  for wire in wires {
    nets.get_or_insert(wire.point, Net { wires: [] }).wires.insert(0, wire)
  }

  var taken = Set<Cell>()
  nets.values().map(net => {
    // The ends are left out, since a shaft's legs meet there and don't cross.
    cells = net.wires.flat_map(wire => wire.cells[1..wire.cells.size - 1])
    crossings = cells.filter(cell => taken.has(cell))
    for cell in cells { taken.add(cell) }
    Net { ..net, crossings }
  })
}

fn obstacles(placed: Placement) -> Grid {
  var grid = Grid(placed.width + 1, placed.axis_row + 1)
  for y in 0..=leg_row {
    for x in 0..=placed.width { grid.block(Pin { cell: Cell { x, y } }) }
  }

  // Half of a wire along either side would be out of the picture.
  for y in 0..=placed.axis_row {
    for x in [0, placed.width] { grid.block(Pin { cell: Cell { x, y } }) }
  }

  for point, pin in placed.pins {
    // The planets fill the rows above and below their carrier.
    rows = if point is :member(_, :carrier) { member_gap - 1 } else { 0 }
    for y in pin.cell.y - rows..=pin.cell.y + rows {
      grid.block(Pin { ..pin, cell: Cell { ..pin.cell, y } })
    }
  }

  grid
}

// The cells by which wires are sure to be able to reach a pin.
fn doors(pin: Pin) -> List<Cell> {
  (x, y) = (pin.cell.x, pin.cell.y)
  if y == leg_row { return [Cell { x, y: y + 1 }] }
  [Cell { x: x - pin.reach - 1, y }, Cell { x: x + pin.reach + 1, y }]
}

// Each pin at which a wire of the link ends, with the point that the wire turns with there.
fn pins_of(placed: Placement, link: Link) -> List<(Point, Pin)> {
  if not has_symbol(link) {
    return [link.from, link.to].map(point => (point, placed.pins[point]))
  }

  legs_of(placed, link).flat_map(leg => [(leg.point, leg.from), (leg.point, leg.to)])
}

data Leg { point: Point, from: Pin, to: Pin }

// The legs between a link's symbol and the points that it joins.
fn legs_of(placed: Placement, link: Link) -> List<Leg> {
  require has_symbol(link)

  x = placed.link_columns[link.id]
  start = placed.pins[link.from]
  if link.to == :case {
    return [Leg { point: link.from, from: start, to: leg_pin(x) }]
  }

  [
    Leg { point: link.from, from: start, to: leg_pin(x - 1) },
    Leg { point: link.to, from: leg_pin(x + 1), to: placed.pins[link.to] },
  ]
}

fn leg_pin(x: Int) -> Pin { Pin { cell: Cell { x, y: leg_row } } }
