// Well-known layouts to start from. Their tooth counts and apply charts weren't checked against a
// manual.
import ./transmission {
  Drum, End, Gear, Gearset, Kind, Link, Planets, Point, Teeth, ToothCount, Transmission, GearsetId,
}

pub fn all() -> List<Transmission> { [simpson(), four_speed(), lepelletier(), eight_speed()] }

pub fn simpson() -> Transmission {
  var unit = Transmission { name: "Simpson 3-speed (727 type)", gearsets: [] }
  front = gearset(edit unit, "Front", 28, 62)
  rear = gearset(edit unit, "Rear", 28, 62)
  link(edit unit, "Forward clutch", :clutch, :input, front.ring)
  link(edit unit, "Direct clutch", :clutch, :input, front.sun)
  link(edit unit, "Kickdown band", :band, front.sun, :case)
  link(edit unit, "Low-reverse band", :band, rear.carrier, :case)
  link(edit unit, "Low roller", :one_way, rear.carrier, :case, ahead: :from)
  link(edit unit, "Sun shaft", :shaft, front.sun, rear.sun)
  link(edit unit, "Front carrier spline", :shaft, front.carrier, :output)
  link(edit unit, "Rear ring spline", :shaft, rear.ring, :output)
  gear(edit unit, "1st", ["Forward clutch"])
  gear(edit unit, "2nd", ["Forward clutch", "Kickdown band"])
  gear(edit unit, "3rd", ["Forward clutch", "Direct clutch"])
  gear(edit unit, "Manual 1st", ["Forward clutch", "Low-reverse band"])
  gear(edit unit, "Reverse", ["Direct clutch", "Low-reverse band"])
  gear(edit unit, "Neutral", [])
  unit
}

pub fn four_speed() -> Transmission {
  var unit = Transmission { name: "GM 4-speed (4L60-E type)", gearsets: [] }
  front = gearset(edit unit, "Front", 34, 70)
  rear = gearset(edit unit, "Rear", 34, 78)
  race = drum(edit unit, "Sprag race")
  reverse_drum = drum(edit unit, "Reverse drum")
  link(edit unit, "Forward clutch", :clutch, :input, race)
  link(edit unit, "Forward sprag", :one_way, race, front.sun, ahead: :to)
  link(edit unit, "Overrun clutch", :clutch, :input, front.sun)
  link(edit unit, "3-4 clutch", :clutch, :input, front.ring)
  link(edit unit, "Reverse clutch", :clutch, :input, reverse_drum)
  link(edit unit, "2-4 band", :band, reverse_drum, :case)
  link(edit unit, "Low roller", :one_way, rear.carrier, :case, ahead: :from)
  link(edit unit, "Low-reverse brake", :brake, rear.carrier, :case)
  link(edit unit, "Sun shell", :shaft, reverse_drum, rear.sun)
  link(edit unit, "Reaction shaft", :shaft, front.ring, rear.carrier)
  link(edit unit, "Front carrier spline", :shaft, front.carrier, :output)
  link(edit unit, "Rear ring spline", :shaft, rear.ring, :output)
  gear(edit unit, "1st", ["Forward clutch"])
  gear(edit unit, "2nd", ["Forward clutch", "2-4 band"])
  gear(edit unit, "3rd", ["Forward clutch", "3-4 clutch"])
  gear(edit unit, "4th", ["Forward clutch", "3-4 clutch", "2-4 band"])
  gear(edit unit, "Manual 1st", ["Forward clutch", "Overrun clutch", "Low-reverse brake"])
  gear(edit unit, "Reverse", ["Reverse clutch", "Low-reverse brake"])
  unit
}

// A Ravigneaux gearset is drawn as a single and a double one that share their carrier and ring.
pub fn lepelletier() -> Transmission {
  var unit = Transmission { name: "Lepelletier 6-speed (6HP type)", gearsets: [] }
  front = gearset(edit unit, "Front", 37, 71)
  large = gearset(edit unit, "Large", 38, 85)
  small = gearset(edit unit, "Small", 31, 85, planets: :double)
  link(edit unit, "Clutch A", :clutch, front.carrier, small.sun)
  link(edit unit, "Clutch B", :clutch, front.carrier, large.sun)
  link(edit unit, "Brake C", :brake, large.sun, :case)
  link(edit unit, "Brake D", :brake, large.carrier, :case)
  link(edit unit, "Clutch E", :clutch, :input, large.carrier)
  link(edit unit, "Input shaft", :shaft, :input, front.ring)
  link(edit unit, "Stator support", :shaft, front.sun, :case)
  link(edit unit, "Shared carrier", :shaft, large.carrier, small.carrier)
  link(edit unit, "Shared ring", :shaft, large.ring, small.ring)
  link(edit unit, "Output shaft", :shaft, small.ring, :output)
  gear(edit unit, "1st", ["Clutch A", "Brake D"])
  gear(edit unit, "2nd", ["Clutch A", "Brake C"])
  gear(edit unit, "3rd", ["Clutch A", "Clutch B"])
  gear(edit unit, "4th", ["Clutch A", "Clutch E"])
  gear(edit unit, "5th", ["Clutch B", "Clutch E"])
  gear(edit unit, "6th", ["Brake C", "Clutch E"])
  gear(edit unit, "Reverse", ["Clutch B", "Brake D"])
  unit
}

pub fn eight_speed() -> Transmission {
  var unit = Transmission { name: "ZF 8-speed (8HP type)", gearsets: [] }
  first = gearset(edit unit, "P1", 48, 96)
  second = gearset(edit unit, "P2", 48, 96)
  third = gearset(edit unit, "P3", 69, 111)
  fourth = gearset(edit unit, "P4", 23, 85)
  link(edit unit, "Brake A", :brake, first.sun, :case)
  link(edit unit, "Brake B", :brake, first.ring, :case)
  link(edit unit, "Clutch C", :clutch, :input, fourth.sun)
  link(edit unit, "Clutch D", :clutch, third.carrier, fourth.carrier)
  link(edit unit, "Clutch E", :clutch, third.sun, fourth.sun)
  link(edit unit, "Input shaft", :shaft, :input, second.carrier)
  link(edit unit, "Shared sun", :shaft, first.sun, second.sun)
  link(edit unit, "Outer drum", :shaft, first.carrier, fourth.ring)
  link(edit unit, "P3 sun shaft", :shaft, second.ring, third.sun)
  link(edit unit, "P4 sun shaft", :shaft, third.ring, fourth.sun)
  link(edit unit, "Output shaft", :shaft, fourth.carrier, :output)
  gear(edit unit, "1st", ["Brake A", "Brake B", "Clutch C"])
  gear(edit unit, "2nd", ["Brake A", "Brake B", "Clutch E"])
  gear(edit unit, "3rd", ["Brake B", "Clutch C", "Clutch E"])
  gear(edit unit, "4th", ["Brake B", "Clutch D", "Clutch E"])
  gear(edit unit, "5th", ["Brake B", "Clutch C", "Clutch D"])
  gear(edit unit, "6th", ["Clutch C", "Clutch D", "Clutch E"])
  gear(edit unit, "7th", ["Brake A", "Clutch C", "Clutch D"])
  gear(edit unit, "8th", ["Brake A", "Clutch D", "Clutch E"])
  gear(edit unit, "Reverse", ["Brake A", "Brake B", "Clutch D"])
  unit
}

data Members { sun: Point, carrier: Point, ring: Point }

fn gearset(
  edit unit: Transmission,
  name: Str,
  sun: ToothCount,
  ring: ToothCount,
  planets: Planets = :single,
) -> Members {
  id: GearsetId = unit.gearsets.size
  unit.gearsets.push(Gearset { id, name, teeth: Teeth { sun, ring }, planets })
  Members { sun: :member(id, :sun), carrier: :member(id, :carrier), ring: :member(id, :ring) }
}

fn drum(edit unit: Transmission, name: Str) -> Point {
  unit.drums.push(Drum { id: unit.drums.size, name })
  :drum(unit.drums.size - 1)
}

fn link(
  edit unit: Transmission,
  name: Str,
  kind: Kind,
  from: Point,
  to: Point,
  ahead: End? = none,
) {
  unit.links.push(Link { id: unit.links.size, name, kind, from, to, ahead })
}

fn gear(edit unit: Transmission, name: Str, elements: [Str]) {
  applied = unit.links.filter(it => elements.has(it.name)).map(it => it.id)
  unit.gears.push(Gear { id: unit.gears.size, name, applied })
}
