// Decides where everything stands in the diagram, which is the top half of a section through the
// transmission. The case is along the top, with the clutches and brakes under it, and the gearsets
// stand on the centerline, from the input on the left to the output on the right.
import ../rules/transmission { DrumId, GearsetId, Link, LinkId, Member, Point, Transmission }
import ./router { Cell, Pin }

// The row in which wires meet the clutches and brakes.
pub const leg_row = 3

// How many rows there are from a ring to its carrier, and from that to its sun.
pub const member_gap = 3

const min_width = 46
const margin = 4

type Column = gearset(GearsetId) | drum(DrumId) | link(LinkId)

// `link_columns` has the middle of each link's symbol.
pub data Placement {
  width: Int,
  axis_row: Int,
  pins: Map<Point, Pin> = Map(),
  link_columns: Map<LinkId, Int> = Map(),
}

// A shaft is only a wire, unless it has to reach up to the case.
pub fn has_symbol(link: Link) -> Bool { link.kind != :shaft or link.to == :case }

// `slack` is how many more tracks to leave for wires, around everything.
pub fn of(unit: Transmission, slack: Int) -> Placement {
  order = columns(unit)
  needed = 2 * margin + order.sum(column => width_of(column) + slack)
  padding = max(min_width - needed, 0) / (order.size + 1)
  ring_row = leg_row + 5 + slack
  axis_row = ring_row + 2 * member_gap + 3 + slack
  var placed = Placement { width: max(needed, min_width), axis_row }
  placed.pins[:input] = Pin { cell: Cell { x: 2, y: axis_row }, reach: 1 }
  placed.pins[:output] = Pin { cell: Cell { x: placed.width - 2, y: axis_row }, reach: 1 }

  var left = margin + padding, drum_count = 0
  for column in order {
    x = left + (width_of(column) + slack) / 2
    left += width_of(column) + slack + padding
    match column {
      :link(id) => placed.link_columns[id] = x
      :gearset(id) => for level, member in [Member.ring, :carrier, :sun] {
        placed.pins[:member(id, member)] = Pin {
          cell: Cell { x, y: ring_row + level * member_gap },
          reach: 1,
        }
      }
      :drum(id) => {
        // Drums are wider than their columns, so neighbors go on different rows.
        placed.pins[:drum(id)] = Pin {
          cell: Cell { x, y: ring_row + 1 + drum_count % 3 * 2 },
          reach: 2,
        }

        drum_count += 1
      }
    }
  }

  placed
}

// Two gearsets leave room between them for a shaft's span, and for a wire that crosses the shaft.
table width_of(column: Column) -> Int {
  :gearset(_) => 8
  :link(_)    => 4
  :drum(_)    => 2
}

fn columns(unit: Transmission) -> List<Column> {
  var order = List<Column>()
  for bay in 0..=unit.gearsets.size {
    for link in unit.links {
      if not has_symbol(link) or bay_of(unit, link) != bay { continue }
      order.push(:link(link.id))
      for end in [link.from, link.to] {
        if end is :drum(id) and not order.has(:drum(id)) { order.push(:drum(id)) }
      }
    }

    if unit.gearsets.get(bay) is some(gearset) { order.push(:gearset(gearset.id)) }
  }

  unit.drums.map(drum => Column.drum(drum.id)).filter(drum => not order.has(drum)) + order
}

// Bay 0 is in front of the first gearset, bay 1 is behind it, and so on.
fn bay_of(unit: Transmission, link: Link) -> Int {
  ends = [link.from, link.to].flat_map(end => anchors(unit, end))
  behind = ends.filter_map(end => bay_behind(unit, end)).min() else 0
  if link.to == :case and link.from is :member(_, :sun | :ring) { behind - 1 } else { behind }
}

// A drum has no bay of its own, so it goes by the points that it's linked to.
fn anchors(unit: Transmission, point: Point) -> List<Point> {
  if point is not :drum(_) { return [point] }
  unit.links.filter(link => link.touches(point)).flat_map(link => [link.from, link.to])
}

fn bay_behind(unit: Transmission, point: Point) -> Int? {
  match point {
    :input => 0
    :output => unit.gearsets.size
    :member(id, _) => unit.gearsets.find_where(it => it.id == id).map(at => at + 1)
    :case | :drum(_) => none
  }
}
