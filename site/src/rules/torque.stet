// Works out what each part carries in a gear, with no friction and no inertia. A part pushes on
// the points that it joins in the proportions of its equation of motion, and the torques on each
// point have to balance.
import ./cone { Cone, System }
import ./fraction { Fraction }
import ./least_squares { Vector }
import ./linear { Equation, Term, Unknown, Values, Wide, satisfies, total }
import ./load_path
import ./motion
import ./transmission { End, Gear, Gearset, Link, Part, Point, Transmission, max_gearsets }

part proofs/torque

const input_torque = 0
const output_torque = 1

// Any smaller share of the input's torque is what's left when two torques have canceled.
pub const least_torque = 1.0e-9

// `share` is a fraction of the input's torque, which a link passes from its first end to its
// second. It's none if other parts do the same job, since they could divide that in any way.
// `sample` is then from a way that spreads it over them all.
pub data Load { part: Part, share: Fraction?, sample: F64 }

// What a link takes from a point. It takes its torque from one end, and gives it to the other.
spec fn taken_by_link(link: Link, point: Point, torques: Wide) -> Int {
  passed = torques.values[unknown_for(:link(link.id))]
  (if point == link.from { passed } else { 0 }) - (if point == link.to { passed } else { 0 })
}

// The same force is on the teeth of the sun and of the ring, and the carrier bears both torques.
spec fn taken_by_gearset(gearset: Gearset, point: Point, torques: Wide) -> Int {
  force = torques.values[unknown_for(:gearset(gearset.id))]
  sun = force * gearset.teeth.sun
  ring = if gearset.planets == :single {
    force * gearset.teeth.ring
  } else {
    -force * gearset.teeth.ring
  }

  if point == :member(gearset.id, :sun) { return sun }
  if point == :member(gearset.id, :ring) { return ring }
  if point == :member(gearset.id, :carrier) { -(sun + ring) } else { 0 }
}

spec fn imbalance(links: [Link], gearsets: [Gearset], point: Point, torques: Wide) -> Int {
  (if point == :output { torques.values[output_torque] } else { 0 })
    - (if point == :input { torques.values[input_torque] } else { 0 })
    + links.sum(link => taken_by_link(link, point, torques))
    + gearsets.sum(gearset => taken_by_gearset(gearset, point, torques))
}

// A one-way can only push forward the end that may run ahead.
spec fn is_right_way(link: Link, passed: Int) -> Bool {
  match link.ahead {
    none => true
    some(:from) => passed <= 0
    some(:to) => passed >= 0
  }
}

// Whether the input is driven forward, these torques cancel on everything that turns, and no
// one-way is loaded the wrong way. The case takes what's left.
spec fn is_balanced(unit: Transmission, gear: Gear, failed: [Part], torques: Wide) -> Bool {
  opaque
  links = unit.links.filter(link => motion.holds(unit, gear, failed, link))
  gearsets = unit.gearsets.filter(it => not failed.has(:gearset(it.id)))
  torques.values[input_torque] > 0
    and (every point in unit.turning_points() { imbalance(links, gearsets, point, torques) == 0 })
    and every link in links {
      is_right_way(link, torques.values[unknown_for(:link(link.id))])
    }
}

// Whether these parts can bear the input's torque with no help from any other one-way, and the one
// part then always has this share of it.
spec fn carries(
  unit: Transmission,
  gear: Gear,
  failed: [Part],
  loaded: [Load],
  part: Part,
  share: Fraction,
) -> Bool {
  (any torques: Wide { is_balanced(unit, gear, failed, torques) }) and every torques: Wide {
    if is_balanced(unit, gear, failed, torques) and every link in unit.links {
      link.ahead is none
        or loaded.any(it => it.part == :link(link.id))
        or torques.values[unknown_for(:link(link.id))] == 0
    } {
      cone.is_share(torques.values[unknown_for(part)], torques.values[input_torque], share)
    }
  }
}

spec fn is_loaded_right_way(link: Link, load: Load) -> Bool {
  if load.share is some(share) { return is_right_way(link, share.top) }
  link.ahead is none or if link.ahead == End.from { load.sample < 0.0 } else { load.sample > 0.0 }
}

// The parts that carry any torque, or could share it. There are none unless the gear has a ratio.
pub fn loads(unit: Transmission, gear: Gear, failed: [Part]) -> List<Load> {
  // A share that's given is exact, in every way that the torques could balance.
  claim every load in result {
    if load.share is some(share) { carries(unit, gear, failed, result, load.part, share) }
  }

  // A one-way is never loaded while it overruns, or the wrong way.
  claim every load in result {
    if load.part is :link(id) {
      any link in unit.links { link.id == id and motion.holds(unit, gear, failed, link) }
    }
  }

  claim every load in result {
    every link in unit.links {
      if load.part == :link(link.id) and motion.holds(unit, gear, failed, link) {
        is_loaded_right_way(link, load)
      }
    }
  }

  if not motion.drives(unit, gear, failed) { return [] }
  links = motion.holding_links(unit, gear, failed)
  system = balancing(unit, gear, failed, links)

  // A one-way can be locked and yet be on no path, as a low roller is in reverse.
  one_ways = links.filter(it => it.ahead is not none).map(it => Part.link(it.id))
  paths = one_ways.filter_map(part => load_path.through(system, unknown_for(part)))
  idle = one_ways.filter(part => paths.all(path => path[unknown_for(part)] == 0))
  torques = Cone(unloading(system, idle))
  busy = links.filter(it => not idle.has(:link(it.id)))

  gearsets = unit.gearsets.filter(it => not failed.has(:gearset(it.id)))
  holding = busy.map(it => Part.link(it.id)) + gearsets.map(it => Part.gearset(it.id))
  spread = spread_over(evenly(torques.system, holding), paths, busy)
  found = shared_out(torques, spread, holding)
  prove every part in idle {
    any link in unit.links { link.ahead is not none and part == :link(link.id) }
  }

  prove every load in found { not idle.has(load.part) }
  prove every load in found {
    if load.part is :link(id) {
      any link in busy { link.id == id }
    }
  }

  proof one_ways_push(unit, gear, failed, idle, torques.system, found)

  found
}

fn unloading(system: System, parts: [Part]) -> System {
  claim result.drive == system.drive
  claim every torques: Wide {
    result.drives(torques.values)
      == (system.drives(torques.values)
        and every part in parts { torques.values[unknown_for(part)] == 0 })
  }

  var equations = copy system.equations
  for part in parts { equations.push(cone.only(unknown_for(part))) }

  System { ..system, equations }
}

fn shared_out(torques: Cone, spread: Vector, parts: [Part]) -> List<Load> {
  claim every load in result { parts.has(load.part) }
  claim every load in result {
    if load.share is some(share) {
      is_settled(torques.system, load.part, share)
    } else {
      identical(load.sample, spread[unknown_for(load.part)])
    }
  }

  all = parts.map(part => {
    share = torques.share(unknown_for(part))
    Load { part, share, sample: share?.to_float() else spread[unknown_for(part)] }
  })

  // Parts in a loop could strain against each other even where no power reaches them.
  all.filter(it => if it.share is some(share) {
    not share.is_zero()
  } else {
    it.sample.abs() > least_torque
  })
}

// The most even spread leaves nothing to a part that bridges two balanced paths, though it could
// share the load. So a little is sent along a path through each such part.
fn evenly(system: System, parts: [Part]) -> Vector {
  basis = linear.solve(system.equations)
  even = least_squares.smallest(basis, input_torque)
  left_out = parts.filter(part => even[unknown_for(part)].abs() <= least_torque)
  bridging = left_out.filter_map(part => load_path.among(basis, system, unknown_for(part)))
  least_squares.tinged(even, bridging, input_torque)
}

// An even spread may load a one-way the wrong way. If so, it's moved toward the paths, which
// between them load every one-way the right way.
fn spread_over(even: Vector, paths: [Values], links: [Link]) -> Vector {
  claim every link in links {
    is_loaded_right_way(link, Load {
      part: :link(link.id),
      share: none,
      sample: result[unknown_for(:link(link.id))],
    })
  }

  var spread = even
  if links.all(link => is_pushing(link, spread, least_torque)) { return spread }
  average = least_squares.average(paths, input_torque)
  loop {
    spread = least_squares.toward(spread, average)
    if links.all(link => is_pushing(link, spread, 0.0)) { return spread }
  }
}

fn is_pushing(link: Link, torques: Vector, least: F64) -> Bool {
  passed = torques[unknown_for(:link(link.id))]
  match link.ahead {
    none => true
    some(:from) => passed < -least
    some(:to) => passed > least
  }
}

// Whether this is the least share of the input's torque that the part can have, one way or the
// other.
spec fn is_load(unit: Transmission, gear: Gear, part: Part, load: Fraction) -> Bool {
  opaque
  (any torques: Wide {
    is_balanced(unit, gear, [], torques)
      and torques.values[unknown_for(part)].abs() * load.bottom
        == torques.values[input_torque] * load.top
  })
    and every torques: Wide {
      if is_balanced(unit, gear, [], torques) {
        torques.values[unknown_for(part)].abs() * load.bottom
          >= torques.values[input_torque] * load.top
      }
    }
}

// Whether the part must have more of the input's torque in one gear than it has to in another.
pub spec fn loads_more(unit: Transmission, part: Part, heavy: Gear, light: Gear) -> Bool {
  opaque
  any b: Wide {
    is_balanced(unit, light, [], b) and every a: Wide {
      if is_balanced(unit, heavy, [], a) {
        a.values[unknown_for(part)].abs() * b.values[input_torque]
          > b.values[unknown_for(part)].abs() * a.values[input_torque]
      }
    }
  }
}

// The load that a part has to hold in a gear that needs it. That's settled, unless a one-way could
// take some of it.
fn load_on(unit: Transmission, gear: Gear, part: Part) -> Fraction {
  claim is_load(unit, gear, part, result)

  torques = Cone(balancing(unit, gear, [], motion.holding_links(unit, gear, [])))
  least = torques.least(unknown_for(part)) else panic("a ratio can carry torque")
  least.abs()
}

// Whether each of the heavy gears loads the part more than each of the light ones. All need it.
pub fn is_always_heavier(unit: Transmission, part: Part, heavy: [Gear], light: [Gear]) -> Bool {
  claim result == every a in heavy {
    every b in light { loads_more(unit, part, a, b) }
  }

  (asked, held) = (loads_on(unit, heavy, part), loads_on(unit, light, part))
  prove every a in 0..heavy.size {
    every b in 0..light.size {
      loads_more(unit, part, heavy[a], light[b]) == asked[a].exceeds(held[b])
    }
  } by {
    loads_compare(unit, part, heavy[a], asked[a], light[b], held[b])
  }

  asked.all(a => held.all(b => a.exceeds(b)))
}

pub fn loads_on(unit: Transmission, gears: [Gear], part: Part) -> List<Fraction> {
  claim result.size == gears.size
    and every at in 0..gears.size { is_load(unit, gears[at], part, result[at]) }

  gears.map(gear => load_on(unit, gear, part))
}

fn unknown_for(part: Part) -> Unknown {
  match part {
    :gearset(id) => 2 + id
    :link(id) => 2 + max_gearsets + id
  }
}

claim every a: Part {
  unknown_for(a) > output_torque
    and every b: Part { (unknown_for(a) == unknown_for(b)) == (a == b) }
}

fn balancing(unit: Transmission, gear: Gear, failed: [Part], links: [Link]) -> System {
  proved require links == unit.links.filter(link => motion.holds(unit, gear, failed, link))
  claim result.drive == input_torque
  claim every torques: Wide {
    result.drives(torques.values) == is_balanced(unit, gear, failed, torques)
  }

  gearsets = unit.gearsets.filter(it => not failed.has(:gearset(it.id)))
  System {
    equations: balances(links, gearsets, unit.turning_points()),
    limits: limits(links),
    drive: input_torque,
  }
}

fn limits(links: [Link]) -> List<Equation> {
  claim every torques: Wide {
    cone.respects(torques.values, result) == every link in links {
      is_right_way(link, torques.values[unknown_for(:link(link.id))])
    }
  }

  var found = List<Equation>()
  for link in links {
    end = link.ahead else continue
    found.push([
      Term { factor: if end == :to { 1 } else { -1 }, unknown: unknown_for(:link(link.id)) },
    ])
  }

  found
}

fn balances(links: [Link], gearsets: [Gearset], points: [Point]) -> List<Equation> {
  claim every torques: Wide {
    satisfies(torques.values, result)
      == every point in points { imbalance(links, gearsets, point, torques) == 0 }
  }

  points.map(point => balance(links, gearsets, point))
}

fn balance(links: [Link], gearsets: [Gearset], point: Point) -> Equation {
  claim every torques: Wide {
    total(result, torques.values) == imbalance(links, gearsets, point, torques)
  }

  var terms = List<Term>()
  if point == :input { terms.push(Term { factor: -1, unknown: input_torque }) }
  if point == :output { terms.push(Term { factor: 1, unknown: output_torque }) }
  for done, link in links {
    invariant every torques: Wide {
      total(terms, torques.values) == imbalance(links[..done], [], point, torques)
    }

    add_term(edit terms, link_leverage(link, point), :link(link.id))
  }

  for done, gearset in gearsets {
    invariant every torques: Wide {
      total(terms, torques.values) == imbalance(links, gearsets[..done], point, torques)
    }

    add_term(edit terms, gearset_leverage(gearset, point), :gearset(gearset.id))
  }

  terms
}

fn link_leverage(link: Link, point: Point) -> Int {
  claim every torques: Wide {
    result * torques.values[unknown_for(:link(link.id))] == taken_by_link(link, point, torques)
  }

  leverage(motion.link_equation(link), point)
}

fn gearset_leverage(gearset: Gearset, point: Point) -> Int {
  claim every torques: Wide {
    result * torques.values[unknown_for(:gearset(gearset.id))]
      == taken_by_gearset(gearset, point, torques)
  }

  leverage(motion.gearset_equation(gearset), point)
}

// The point's factor in a part's equation of motion.
fn leverage(equation: Equation, point: Point) -> Int {
  equation.sum(term => if term.unknown == motion.unknown_for(point) { term.factor } else { 0 })
}

fn add_term(edit terms: Equation, factor: Int, part: Part) {
  claim every torques: Wide {
    total(terms, torques.values)
      == total(old terms, torques.values) + factor * torques.values[unknown_for(part)]
  }

  if factor != 0 { terms.push(Term { factor, unknown: unknown_for(part) }) }
}
