// Makes drawings for other tests, from generated changes.
import random
import ./motion
import ./editing { Change }
import ./examples
import ./transmission { End, Gear, Kind, Mark, Member, Point, Teeth, Transmission }

pub data Wire { kind: Kind, from: u8, to: u8, ahead: End? = none }

// Generated changes seldom name two points that exist, so `wires` picks from those that do.
pub data Recipe { example: u8, changes: List<Change>, wires: List<Wire> }

pub fn Recipe.drawing(self) -> Transmission {
  var unit = examples.all()[@example % 4]
  for change in @changes {
    unit = editing.changed(unit, change) catch _ { continue }
  }

  points = unit.turning_points() + [:case]
  for wire in @wires {
    (from, to) = (points[wire.from % points.size], points[wire.to % points.size])
    unit = editing.changed(unit, :add_link(wire.kind, from, to)) catch _ { continue }
    id = unit.links[unit.links.size - 1].id
    unit = editing.changed(unit, :set_direction(id, wire.ahead)) catch _ { continue }
  }

  unit
}

// An example as it was before one-ways had directions, and were ticked where they held.
pub fn undirected(take unit: Transmission) -> Transmission {
  for edit link in unit.links { link.ahead = none }
  for edit gear in unit.gears {
    held: List<Str> = match gear.name {
      "1st" | "Manual 1st" => ["Low roller", "Forward sprag"]
      "2nd" | "3rd" => ["Forward sprag"]
      else => []
    }

    gear.applied =
      unit.links.filter(it => gear.applied.has(it.id) or held.has(it.name)).map(it => it.id)
  }

  unit
}

// An example with large teeth, a few more links, a few changed ticks and a random road test.
// None of its one-ways has a direction.
pub fn scrambled(seed: u64) -> Transmission {
  scramble(examples.all().map(example => undirected(example)), seed)
}

fn scramble(starts: [Transmission], seed: u64) -> Transmission {
  var rng = random.new(seed)
  var unit = editing.changed(starts[rng.below(starts.size)], :add_gearset)
  for edit gearset in unit.gearsets {
    gearset.teeth = Teeth { sun: 150 + rng.below(30), ring: 181 + rng.below(20) }
  }

  points = unit.turning_points() + [:case]
  for _ in 0..rng.below(8) {
    (from, to) = (points[rng.below(points.size)], points[rng.below(points.size)])
    unit = editing.changed(unit, :add_link(Kind.all[rng.below(5)], from, to)) catch _ { continue }
  }

  for gear in copy unit.gears {
    link = unit.links[rng.below(unit.links.size)].id
    unit = editing.changed(unit, :apply(gear.id, link, true))
    unit = editing.changed(unit, :mark(gear.id, Mark.all[rng.below(3)]))
  }

  unit
}

// One of those with up to four directions. Most are on new one-ways beside links that are there,
// where they come to carry or to share a load.
pub fn with_one_ways(seed: u64) -> Transmission {
  var rng = random.new(seed + 1_000_000)
  var unit = scramble(examples.all(), seed)
  for _ in 0..1 + rng.below(3) {
    (a, b) = (unit.links[rng.below(unit.links.size)], unit.links[rng.below(unit.links.size)])
    (from, to) = (a.from, if rng.below(3) == 0 { b.to } else { a.to })
    unit = editing.changed(unit, :add_link(:one_way, from, to)) catch _ { continue }
  }

  for link in copy unit.links {
    if link.ahead is not none { continue }
    unit = editing.changed(unit, :set_direction(link.id, End.all[rng.below(2)])) catch _ {
      continue
    }
  }

  unit
}

// A scrambled example with a spare clutch that's drawn twice, and with all ticked that can be
// without losing a ratio. So its applied parts form loops, both on the power's path and off it.
pub fn overapplied(seed: u64) -> Transmission { with_loops(scrambled(seed)) }

pub fn with_loops(take unit: Transmission) -> Transmission {
  for _ in 0..2 {
    unit = editing.changed(unit, :add_link(:clutch, :input, :member(0, :sun)))
  }

  for at in 0..unit.gears.size {
    for link in unit.elements() {
      ticked = editing.changed(unit, :apply(unit.gears[at].id, link.id, true))
      if motion.drives(ticked, ticked.gears[at], []) { unit = ticked }
    }
  }

  unit
}

// Two halves that mirror each other, and so are exactly in balance, with a few links across them.
// Everything is ticked in its one gear, which has a ratio.
pub fn mirrored(seed: u64) -> Transmission {
  var rng = random.new(seed)
  var unit = Transmission { name: "Twins", gearsets: [] }
  for change in [Change.add_gear, :add_gearset, :add_gearset] + List.filled(4, Change.add_drum) {
    unit = editing.changed(unit, change)
  }

  twins = Member.all.map(it => (Point.member(0, it), Point.member(1, it)))
    + [(Point.drum(0), Point.drum(1)), (Point.drum(2), Point.drum(3))]
  ends = twins + [Point.input, :output, :case].map(it => (it, it))
  loop {
    var tried = copy unit
    for _ in 0..3 + rng.below(4) {
      (from, to) = (twins[rng.below(twins.size)], ends[rng.below(ends.size)])
      (kind, ahead) = (Kind.all[rng.below(5)], End.all[rng.below(2)])
      tried = joined(joined(tried, kind, from.0, to.0, ahead), kind, from.1, to.1, ahead)
    }

    for _ in 0..1 + rng.below(3) {
      (from, to) = twins[rng.below(twins.size)]
      tried = joined(tried, Kind.all[rng.below(5)], from, to, End.all[rng.below(2)])
    }

    if motion.drives(tried, tried.gears[0], []) { return tried }
  }
}

// Adds a link unless it's refused, and gives it a direction or else ticks it in the first gear.
fn joined(unit: Transmission, kind: Kind, from: Point, to: Point, ahead: End) -> Transmission {
  added = editing.changed(unit, :add_link(kind, from, to)) catch _ { return unit }
  id = added.links[added.links.size - 1].id
  ticked = editing.changed(added, :apply(added.gears[0].id, id, true))
  editing.changed(ticked, :set_direction(id, ahead)) catch _ { ticked }
}

// Any number of gearsets and drums, with as many shafts among them as there's room for.
pub fn shaft_tangle(seed: u64) -> Transmission {
  var rng = random.new(seed)
  var unit = Transmission { name: "Tangle", gearsets: [] }
  for _ in 0..rng.below(6) { unit = editing.changed(unit, :add_gearset) }
  for _ in 0..rng.below(7) { unit = editing.changed(unit, :add_drum) }
  points = unit.turning_points() + [:case]
  for _ in 0..100 {
    (from, to) = (points[rng.below(points.size)], points[rng.below(points.size)])
    unit = editing.changed(unit, :add_link(:shaft, from, to)) catch _ { continue }
  }

  unit
}

// An example in which a few links reach one of their ends by way of a new drum and a new shaft. Its
// ratios are the same.
pub fn with_detours(seed: u64) -> Transmission {
  var rng = random.new(seed)
  var unit = examples.all()[rng.below(4)]
  for _ in 0..1 + rng.below(3) {
    link = copy unit.links[rng.below(unit.links.size)]
    unit = editing.changed(unit, :add_drum)
    drum = Point.drum(unit.drums[unit.drums.size - 1].id)
    (from, to, left) = if link.to == :case or rng.below(2) == 0 {
      (drum, link.to, link.from)
    } else {
      (link.from, drum, link.to)
    }

    unit = editing.changed(unit, :rewire(link.id, link.kind, from, to))
    unit = editing.changed(unit, :add_link(:shaft, drum, left))
  }

  unit
}

// The 3-speed, with a one-way between the two members that the clutches drive in third.
pub fn bridged(ahead: End) -> Transmission {
  unit =
    editing.changed(examples.simpson(), :add_link(:one_way, :member(0, :ring), :member(0, :sun)))
  editing.changed(unit, :set_direction(8, ahead))
}
