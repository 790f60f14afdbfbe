// Traces torque along the diagram's wires.
import ../rules/fraction { Fraction }
import ../rules/motion { Speed }
import ../rules/spread { least_torque }
import ../rules/torque { Load }
import ../rules/transmission { Part, Point }
import ./layout { Net }
import ./router { Cell }

pub type Duty = idle | driving | holding

// What a transmission is doing in one gear.
pub data Flow { speeds: List<Speed>, loads: List<Load> }

// One step along a wire. If it's driving, the power goes from `from` to `to`.
pub data Stretch { from: Cell, to: Cell, duty: Duty }

pub fn Flow.speed(self, point: Point) -> Fraction? {
  @speeds.first_where(it => it.point == point)?.share
}

pub fn Flow.load(self, part: Part) -> Load? { @loads.first_where(it => it.part == part) }

// What a part does at one of the points that it joins. One whose speed isn't settled isn't held
// still, and can pass on a load all the same.
pub fn Flow.duty(self, part: Part, point: Point) -> Duty {
  if @load(part) is none { return :idle }
  if @speed(point) is some(speed) and speed.is_zero() { :holding } else { :driving }
}

// The loaded steps of a net. Where wires run together, their torques are added up. If those
// cancel, a loaded shaft among them still shows.
pub fn Flow.along(self, net: Net) -> List<Stretch> {
  var totals = Map<Stretch, F64>(), in_shafts = Set<Stretch>()
  for wire in net.wires {
    load = @load(:link(wire.link)) else continue
    is_reversed = @speed(wire.point) is some(speed) and speed.top < 0
    forward = if is_reversed { -load.sample } else { load.sample }
    duty = @duty(load.part, wire.point)
    for at in 1..wire.cells.size {
      (from, to) = (wire.cells[at - 1], wire.cells[at])
      (onward, back) = (Stretch { from, to, duty }, Stretch { from: to, to: from, duty })
      totals.get_or_insert(onward, 0.0) += forward
      totals.get_or_insert(back, 0.0) -= forward
      if wire.is_shaft {
        in_shafts.add(if forward > 0.0 { onward } else { back })
      }
    }
  }

  totals.keys().filter(stretch => if in_shafts.has(stretch) {
    totals[stretch] >= -least_torque
  } else {
    totals[stretch] > least_torque
  })
}
