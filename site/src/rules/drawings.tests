// Makes drawings for other tests, from generated changes.
import ./editing { Change }
import ./examples
import ./transmission { Kind, Transmission }

pub data Wire { kind: Kind, from: u8, to: u8 }

// Generated changes seldom name two points that exist, so `wires` picks from those that do.
pub data Recipe { example: u8, changes: List<Change>, wires: List<Wire> }

pub fn Recipe.drawing(self) -> Transmission {
  var unit = examples.all()[@example % 4]
  for change in @changes {
    unit = editing.changed(unit, change) catch _ { continue }
  }

  points = unit.turning_points() + [:case]
  for wire in @wires {
    (from, to) = (points[wire.from % points.size], points[wire.to % points.size])
    unit = editing.changed(unit, :add_link(wire.kind, from, to)) catch _ { continue }
  }

  unit
}
