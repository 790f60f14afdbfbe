// The exact balance of torques in a gear, with no friction and no inertia. A part pushes on the
// points that it joins in the proportions of its equation of motion, and the torques on each point
// have to cancel.
import ./cone { System }
import ./linear { Equation, Term, Unknown, Wide, satisfies, total }
import ./motion
import ./transmission { Gear, Gearset, Link, Part, Point, Transmission, max_gearsets }

pub const input_torque = 0
const output_torque = 1

pub fn unknown_for(part: Part) -> Unknown {
  match part {
    :gearset(id) => 2 + id
    :link(id) => 2 + max_gearsets + id
  }
}

claim every a: Part {
  unknown_for(a) > output_torque
    and every b: Part { (unknown_for(a) == unknown_for(b)) == (a == b) }
}

// What a link takes from a point. It takes its torque from one end, and gives it to the other.
spec fn taken_by_link(link: Link, point: Point, torques: Wide) -> Int {
  passed = torques.values[unknown_for(:link(link.id))]
  (if point == link.from { passed } else { 0 }) - (if point == link.to { passed } else { 0 })
}

// The same force is on the teeth of the sun and of the ring, and the carrier bears both torques.
spec fn taken_by_gearset(gearset: Gearset, point: Point, torques: Wide) -> Int {
  force = torques.values[unknown_for(:gearset(gearset.id))]
  sun = force * gearset.teeth.sun
  ring = if gearset.planets == :single {
    force * gearset.teeth.ring
  } else {
    -force * gearset.teeth.ring
  }

  if point == :member(gearset.id, :sun) { return sun }
  if point == :member(gearset.id, :ring) { return ring }
  if point == :member(gearset.id, :carrier) { -(sun + ring) } else { 0 }
}

spec fn imbalance(links: [Link], gearsets: [Gearset], point: Point, torques: Wide) -> Int {
  (if point == :output { torques.values[output_torque] } else { 0 })
    - (if point == :input { torques.values[input_torque] } else { 0 })
    + links.sum(link => taken_by_link(link, point, torques))
    + gearsets.sum(gearset => taken_by_gearset(gearset, point, torques))
}

// A one-way can only push forward the end that may run ahead.
pub spec fn is_right_way(link: Link, passed: Int) -> Bool {
  match link.ahead {
    none => true
    some(:from) => passed <= 0
    some(:to) => passed >= 0
  }
}

// Whether the input is driven forward, these torques cancel on everything that turns, and no
// one-way is loaded the wrong way. The case takes what's left.
pub spec fn is_balanced(unit: Transmission, gear: Gear, failed: [Part], torques: Wide) -> Bool {
  opaque
  links = unit.links.filter(link => motion.holds(unit, gear, failed, link))
  gearsets = unit.gearsets.filter(it => not failed.has(:gearset(it.id)))
  torques.values[input_torque] > 0
    and (every point in unit.turning_points() { imbalance(links, gearsets, point, torques) == 0 })
    and every link in links {
      is_right_way(link, torques.values[unknown_for(:link(link.id))])
    }
}

// The system that those torques solve. `links` has the ones that hold in the gear.
pub fn of(unit: Transmission, gear: Gear, failed: [Part], links: [Link]) -> System {
  proved require links == unit.links.filter(link => motion.holds(unit, gear, failed, link))
  claim result.drive == input_torque
  claim every torques: Wide {
    result.drives(torques.values) == is_balanced(unit, gear, failed, torques)
  }

  gearsets = unit.gearsets.filter(it => not failed.has(:gearset(it.id)))
  System {
    equations: equations_at(links, gearsets, unit.turning_points()),
    limits: limits(links),
    drive: input_torque,
  }
}

// The same system, with no torque on these parts.
pub fn without(system: System, parts: [Part]) -> System {
  claim result.drive == system.drive
  claim every torques: Wide {
    result.drives(torques.values)
      == (system.drives(torques.values)
        and every part in parts { torques.values[unknown_for(part)] == 0 })
  }

  var equations = copy system.equations
  for part in parts { equations.push(cone.only(unknown_for(part))) }

  System { ..system, equations }
}

fn limits(links: [Link]) -> List<Equation> {
  claim every torques: Wide {
    cone.respects(torques.values, result) == every link in links {
      is_right_way(link, torques.values[unknown_for(:link(link.id))])
    }
  }

  var found = List<Equation>()
  for link in links {
    end = link.ahead else continue
    found.push([
      Term { factor: if end == :to { 1 } else { -1 }, unknown: unknown_for(:link(link.id)) },
    ])
  }

  found
}

fn equations_at(links: [Link], gearsets: [Gearset], points: [Point]) -> List<Equation> {
  claim every torques: Wide {
    satisfies(torques.values, result)
      == every point in points { imbalance(links, gearsets, point, torques) == 0 }
  }

  points.map(point => equation_at(links, gearsets, point))
}

fn equation_at(links: [Link], gearsets: [Gearset], point: Point) -> Equation {
  claim every torques: Wide {
    total(result, torques.values) == imbalance(links, gearsets, point, torques)
  }

  var terms = List<Term>()
  if point == :input { terms.push(Term { factor: -1, unknown: input_torque }) }
  if point == :output { terms.push(Term { factor: 1, unknown: output_torque }) }
  for done, link in links {
    invariant every torques: Wide {
      total(terms, torques.values) == imbalance(links[..done], [], point, torques)
    }

    add_term(edit terms, link_leverage(link, point), :link(link.id))
  }

  for done, gearset in gearsets {
    invariant every torques: Wide {
      total(terms, torques.values) == imbalance(links, gearsets[..done], point, torques)
    }

    add_term(edit terms, gearset_leverage(gearset, point), :gearset(gearset.id))
  }

  terms
}

fn link_leverage(link: Link, point: Point) -> Int {
  claim every torques: Wide {
    result * torques.values[unknown_for(:link(link.id))] == taken_by_link(link, point, torques)
  }

  leverage(motion.link_equation(link), point)
}

fn gearset_leverage(gearset: Gearset, point: Point) -> Int {
  claim every torques: Wide {
    result * torques.values[unknown_for(:gearset(gearset.id))]
      == taken_by_gearset(gearset, point, torques)
  }

  leverage(motion.gearset_equation(gearset), point)
}

// The point's factor in a part's equation of motion.
fn leverage(equation: Equation, point: Point) -> Int {
  equation.sum(term => if term.unknown == motion.unknown_for(point) { term.factor } else { 0 })
}

fn add_term(edit terms: Equation, factor: Int, part: Part) {
  claim every torques: Wide {
    total(terms, torques.values)
      == total(old terms, torques.values) + factor * torques.values[unknown_for(part)]
  }

  if factor != 0 { terms.push(Term { factor, unknown: unknown_for(part) }) }
}
