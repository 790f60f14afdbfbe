// Well-known layouts to start from. Their tooth counts give the published ratios.
import ./transmission {
  Drum, Gear, Gearset, Kind, Link, Planets, Point, Teeth, ToothCount, Transmission, GearsetId,
}

pub fn simpson() -> Transmission {
  var unit = Transmission { name: "Simpson 3-speed (727 type)", gearsets: [] }
  front = gearset(edit unit, "Front", 28, 62)
  rear = gearset(edit unit, "Rear", 28, 62)
  link(edit unit, "Forward clutch", :clutch, :input, front.ring)
  link(edit unit, "Direct clutch", :clutch, :input, front.sun)
  link(edit unit, "Kickdown band", :band, front.sun, :case)
  link(edit unit, "Low-reverse band", :band, rear.carrier, :case)
  link(edit unit, "Low roller", :one_way, rear.carrier, :case)
  link(edit unit, "Sun shaft", :shaft, front.sun, rear.sun)
  link(edit unit, "Front carrier spline", :shaft, front.carrier, :output)
  link(edit unit, "Rear ring spline", :shaft, rear.ring, :output)
  gear(edit unit, "1st", ["Forward clutch", "Low roller"])
  gear(edit unit, "2nd", ["Forward clutch", "Kickdown band"])
  gear(edit unit, "3rd", ["Forward clutch", "Direct clutch"])
  gear(edit unit, "Manual 1st", ["Forward clutch", "Low roller", "Low-reverse band"])
  gear(edit unit, "Reverse", ["Direct clutch", "Low-reverse band"])
  gear(edit unit, "Neutral", [])
  unit
}

data Members { sun: Point, carrier: Point, ring: Point }

fn gearset(
  edit unit: Transmission,
  name: Str,
  sun: ToothCount,
  ring: ToothCount,
  planets: Planets = :single,
) -> Members {
  id: GearsetId = unit.gearsets.size
  unit.gearsets.push(Gearset { id, name, teeth: Teeth { sun, ring }, planets })
  Members { sun: :member(id, :sun), carrier: :member(id, :carrier), ring: :member(id, :ring) }
}

fn link(edit unit: Transmission, name: Str, kind: Kind, from: Point, to: Point) {
  unit.links.push(Link { id: unit.links.size, name, kind, from, to })
}

fn gear(edit unit: Transmission, name: Str, elements: [Str]) {
  applied = unit.links.filter(it => elements.has(it.name)).map(it => it.id)
  unit.gears.push(Gear { id: unit.gears.size, name, applied })
}
