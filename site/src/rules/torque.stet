// Works out what each part carries in a gear, with no friction and no inertia. A part pushes on
// the points that it joins in the proportions of its equation of motion, and the torques on each
// point have to balance.
import ./fraction { Fraction }
import ./least_squares
import ./linear { Equation, Term, Unknown, Values, satisfies, spans, total }
import ./motion
import ./proportion
import ./transmission { Gear, Gearset, Link, Part, Point, Transmission, max_gearsets }

part proofs/torque

const input_torque = 0
const output_torque = 1

// Any smaller share of the input's torque is what's left when two torques have canceled.
pub const least_torque = 1.0e-9

// `share` is a fraction of the input's torque, which a link passes from its first end to its
// second. It's none if other parts do the same job, since they could divide that in any way.
// `sample` is then from the way that spreads it most evenly.
pub data Load { part: Part, share: Fraction?, sample: F64 }

// What a link takes from a point. It takes its torque from one end, and gives it to the other.
spec fn taken_by_link(link: Link, point: Point, torques: Values) -> Int {
  passed = torques[unknown_for(:link(link.id))]
  (if point == link.from { passed } else { 0 }) - (if point == link.to { passed } else { 0 })
}

// The same force is on the teeth of the sun and of the ring, and the carrier bears both torques.
spec fn taken_by_gearset(gearset: Gearset, point: Point, torques: Values) -> Int {
  force = torques[unknown_for(:gearset(gearset.id))]
  sun = force * gearset.teeth.sun
  ring = if gearset.planets == :single {
    force * gearset.teeth.ring
  } else {
    -force * gearset.teeth.ring
  }

  if point == :member(gearset.id, :sun) { return sun }
  if point == :member(gearset.id, :ring) { return ring }
  if point == :member(gearset.id, :carrier) { -(sun + ring) } else { 0 }
}

spec fn imbalance(links: [Link], gearsets: [Gearset], point: Point, torques: Values) -> Int {
  (if point == :output { torques[output_torque] } else { 0 })
    - (if point == :input { torques[input_torque] } else { 0 })
    + links.sum(link => taken_by_link(link, point, torques))
    + gearsets.sum(gearset => taken_by_gearset(gearset, point, torques))
}

// Whether these torques cancel on everything that turns. The case takes what's left.
spec fn is_balanced(unit: Transmission, gear: Gear, failed: [Part], torques: Values) -> Bool {
  opaque
  links = unit.links.filter(
    it => (it.kind == :shaft or gear.applied.has(it.id)) and not failed.has(:link(it.id))
  )
  gearsets = unit.gearsets.filter(it => not failed.has(:gearset(it.id)))
  every point in unit.turning_points() { imbalance(links, gearsets, point, torques) == 0 }
}

// Whether the input can bear a torque, and the part always has this share of it.
spec fn carries(
  unit: Transmission,
  gear: Gear,
  failed: [Part],
  part: Part,
  share: Fraction,
) -> Bool {
  (any torques: Values {
    is_balanced(unit, gear, failed, torques) and torques[input_torque] != 0
  })
    and every torques: Values {
      if is_balanced(unit, gear, failed, torques) {
        proportion.is_in_proportion(torques, unknown_for(part), input_torque, share)
      }
    }
}

// The parts that carry any torque. There are none unless the gear has a ratio.
pub fn loads(unit: Transmission, gear: Gear, failed: [Part]) -> List<Load> {
  // A share that's given is exact, in every way that the torques could balance.
  claim every load in result {
    if load.share is some(share) { carries(unit, gear, failed, load.part, share) }
  }

  if motion.verdict(unit, gear, failed) is not :ratio(_) { return [] }
  links = unit.links.filter(it => gear.engages(it) and not failed.has(:link(it.id)))
  gearsets = unit.gearsets.filter(it => not failed.has(:gearset(it.id)))
  equations = balances(links, gearsets, unit.turning_points())
  prove every torques: Values {
    satisfies(torques, equations) == is_balanced(unit, gear, failed, torques)
  }

  basis = linear.solve(equations)
  driven = basis.first_where(it => it[input_torque] != 0) else panic("a ratio can carry torque")
  prove is_balanced(unit, gear, failed, driven)
  spread = least_squares.smallest(basis, input_torque)
  holding = links.map(it => Part.link(it.id)) + gearsets.map(it => Part.gearset(it.id))
  all = holding.map(part => {
    share = proportion.of(basis, unknown_for(part), input_torque)
    Load { part, share, sample: share?.to_float() else spread[unknown_for(part)] }
  })

  // Parts in a loop could strain against each other even where no power reaches them.
  all.filter(it => if it.share is some(share) {
    not share.is_zero()
  } else {
    it.sample.abs() > least_torque
  })
}

// Whether the part has this share of the input's torque, one way or the other.
spec fn is_load(unit: Transmission, gear: Gear, part: Part, load: Fraction) -> Bool {
  opaque
  (any torques: Values {
    is_balanced(unit, gear, [], torques) and torques[input_torque] != 0
  })
    and every torques: Values {
      if is_balanced(unit, gear, [], torques) {
        torques[unknown_for(part)].abs() * load.bottom == torques[input_torque].abs() * load.top
      }
    }
}

// Whether the part has more of the input's torque in one gear than in another.
pub spec fn loads_more(unit: Transmission, part: Part, heavy: Gear, light: Gear) -> Bool {
  opaque
  every a: Values {
    every b: Values {
      if is_balanced(unit, heavy, [], a)
          and a[input_torque] != 0
          and is_balanced(unit, light, [], b)
          and b[input_torque] != 0 {
        a[unknown_for(part)].abs() * b[input_torque].abs()
          > b[unknown_for(part)].abs() * a[input_torque].abs()
      }
    }
  }
}

// The load on a part that the gear needs. No other part does its job, so that's always settled.
fn load_on(unit: Transmission, gear: Gear, part: Part) -> Fraction {
  claim is_load(unit, gear, part, result)

  share = loads(unit, gear, []).first_where(it => it.part == part)?.share
    else panic("a part that's needed has a definite load")
  share.abs()
}

// Whether each of the heavy gears loads the part more than each of the light ones. All need it.
pub fn is_always_heavier(unit: Transmission, part: Part, heavy: [Gear], light: [Gear]) -> Bool {
  claim result == every a in heavy {
    every b in light { loads_more(unit, part, a, b) }
  }

  (asked, held) = (loads_on(unit, heavy, part), loads_on(unit, light, part))
  prove every a in 0..heavy.size {
    every b in 0..light.size {
      loads_more(unit, part, heavy[a], light[b]) == asked[a].exceeds(held[b])
    }
  } by {
    loads_compare(unit, part, heavy[a], asked[a], light[b], held[b])
  }

  asked.all(a => held.all(b => a.exceeds(b)))
}

pub fn loads_on(unit: Transmission, gears: [Gear], part: Part) -> List<Fraction> {
  claim result.size == gears.size
    and every at in 0..gears.size { is_load(unit, gears[at], part, result[at]) }

  gears.map(gear => load_on(unit, gear, part))
}

fn unknown_for(part: Part) -> Unknown {
  match part {
    :gearset(id) => 2 + id
    :link(id) => 2 + max_gearsets + id
  }
}

claim every a: Part {
  unknown_for(a) > output_torque
    and every b: Part { (unknown_for(a) == unknown_for(b)) == (a == b) }
}

fn balances(links: [Link], gearsets: [Gearset], points: [Point]) -> List<Equation> {
  claim every torques: Values {
    satisfies(torques, result)
      == every point in points { imbalance(links, gearsets, point, torques) == 0 }
  }

  points.map(point => balance(links, gearsets, point))
}

fn balance(links: [Link], gearsets: [Gearset], point: Point) -> Equation {
  claim every torques: Values {
    total(result, torques) == imbalance(links, gearsets, point, torques)
  }

  var terms = List<Term>()
  if point == :input { terms.push(Term { factor: -1, unknown: input_torque }) }
  if point == :output { terms.push(Term { factor: 1, unknown: output_torque }) }
  for done, link in links {
    invariant every torques: Values {
      total(terms, torques) == imbalance(links[..done], [], point, torques)
    }

    add_term(edit terms, link_leverage(link, point), :link(link.id))
  }

  for done, gearset in gearsets {
    invariant every torques: Values {
      total(terms, torques) == imbalance(links, gearsets[..done], point, torques)
    }

    add_term(edit terms, gearset_leverage(gearset, point), :gearset(gearset.id))
  }

  terms
}

fn link_leverage(link: Link, point: Point) -> Int {
  claim every torques: Values {
    result * torques[unknown_for(:link(link.id))] == taken_by_link(link, point, torques)
  }

  leverage(motion.link_equation(link), point)
}

fn gearset_leverage(gearset: Gearset, point: Point) -> Int {
  claim every torques: Values {
    result * torques[unknown_for(:gearset(gearset.id))] == taken_by_gearset(gearset, point, torques)
  }

  leverage(motion.gearset_equation(gearset), point)
}

// The point's factor in a part's equation of motion.
fn leverage(equation: Equation, point: Point) -> Int {
  equation.sum(term => if term.unknown == motion.unknown_for(point) { term.factor } else { 0 })
}

fn add_term(edit terms: Equation, factor: Int, part: Part) {
  claim every torques: Values {
    total(terms, torques) == total(old terms, torques) + factor * torques[unknown_for(part)]
  }

  if factor != 0 { terms.push(Term { factor, unknown: unknown_for(part) }) }
}
