// Works out how a transmission turns in one gear.
import ./cone { Cone, System }
import ./fraction { Fraction }
import ./linear { Equation, Term, Unknown, Wide, total }
import ./transmission { End, Gear, Gearset, Link, Part, Point, Transmission, max_gearsets }

part proofs/motion

// A ratio is turns of the input for one turn of the output.
pub type Verdict = ratio(Fraction) | input_locked | output_free | output_held

pub fn unknown_for(point: Point) -> Unknown {
  match point {
    :case => 0
    :input => 1
    :output => 2
    :member(id, member) => 3 + 3 * id + Int(member)
    :drum(id) => 3 + 3 * max_gearsets + id
  }
}

claim every a: Point {
  every b: Point { (unknown_for(a) == unknown_for(b)) == (a == b) }
}

pub spec fn speed(speeds: Wide, point: Point) -> Int { speeds.values[unknown_for(point)] }

// Willis's equation: seen from the carrier, the sun and the ring pass the same number of teeth.
pub spec fn meshes(gearset: Gearset, speeds: Wide) -> Bool {
  carrier = speed(speeds, :member(gearset.id, :carrier))
  sun = (speed(speeds, :member(gearset.id, :sun)) - carrier) * gearset.teeth.sun
  ring = (speed(speeds, :member(gearset.id, :ring)) - carrier) * gearset.teeth.ring
  if gearset.planets == :single { sun == -ring } else { sun == ring }
}

// Whether the end of a one-way that may run ahead hasn't fallen behind the other.
pub spec fn keeps_direction(link: Link, speeds: Wide) -> Bool {
  match link.ahead {
    none => true
    some(:from) => speed(speeds, link.from) >= speed(speeds, link.to)
    some(:to) => speed(speeds, link.to) >= speed(speeds, link.from)
  }
}

// Whether the hardware could turn at these speeds. A part that has failed holds nothing.
pub spec fn is_possible(unit: Transmission, gear: Gear, failed: [Part], speeds: Wide) -> Bool {
  is_geared(unit, gear, failed, speeds)
    and every link in unit.links { failed.has(:link(link.id)) or keeps_direction(link, speeds) }
}

spec fn is_geared(unit: Transmission, gear: Gear, failed: [Part], speeds: Wide) -> Bool {
  speed(speeds, :case) == 0
    and every gearset in unit.gearsets {
      failed.has(:gearset(gearset.id)) or meshes(gearset, speeds)
    }
    and every link in unit.links {
      if (link.kind == :shaft or gear.applied.has(link.id)) and not failed.has(:link(link.id)) {
        speed(speeds, link.from) == speed(speeds, link.to)
      }
    }
}

// Whether it could turn so, with the input going forward.
pub spec fn is_driven(unit: Transmission, gear: Gear, failed: [Part], speeds: Wide) -> Bool {
  is_possible(unit, gear, failed, speeds) and speed(speeds, :input) > 0
}

spec fn is_locked(unit: Transmission, gear: Gear, failed: [Part]) -> Bool {
  every speeds: Wide { not is_driven(unit, gear, failed, speeds) }
}

spec fn can_stand_still(unit: Transmission, gear: Gear, failed: [Part]) -> Bool {
  any speeds: Wide {
    is_driven(unit, gear, failed, speeds) and speed(speeds, :output) == 0
  }
}

spec fn can_turn(unit: Transmission, gear: Gear, failed: [Part]) -> Bool {
  any speeds: Wide {
    is_driven(unit, gear, failed, speeds) and speed(speeds, :output) != 0
  }
}

// Whether the input can turn forward, and can't do so without turning the output.
pub spec fn has_ratio(unit: Transmission, gear: Gear, failed: [Part]) -> Bool {
  opaque
  not is_locked(unit, gear, failed) and not can_stand_still(unit, gear, failed)
}

// Whether the output can turn at just this ratio, and can only go faster in the same direction.
pub spec fn is_ratio(unit: Transmission, gear: Gear, failed: [Part], ratio: Fraction) -> Bool {
  opaque
  ratio.top != 0
    and (any speeds: Wide {
      is_driven(unit, gear, failed, speeds) and is_at(speeds, ratio)
    })
    and every speeds: Wide {
      if is_driven(unit, gear, failed, speeds) {
        speed(speeds, :output) * ratio.top >= speed(speeds, :input) * ratio.bottom
      }
    }
}

// Whether the output makes fewer turns in `a` than in `b`, for each turn of the input.
pub spec fn is_slower(a: Wide, b: Wide) -> Bool {
  speed(a, :output).abs() * speed(b, :input) < speed(b, :output).abs() * speed(a, :input)
}

// Under power, an output that has to turn does so as slowly as the parts allow.
pub spec fn is_running(unit: Transmission, gear: Gear, failed: [Part], speeds: Wide) -> Bool {
  opaque
  is_driven(unit, gear, failed, speeds)
    and (not has_ratio(unit, gear, failed) or every other: Wide {
      if is_driven(unit, gear, failed, other) { not is_slower(other, speeds) }
    })
}

// Whether the point has two ways to turn under power that no one share of the input's speed fits.
spec fn is_free(unit: Transmission, gear: Gear, failed: [Part], point: Point) -> Bool {
  any a: Wide {
    any b: Wide {
      is_running(unit, gear, failed, a)
        and is_running(unit, gear, failed, b)
        and speed(a, point) * speed(b, :input) != speed(b, point) * speed(a, :input)
    }
  }
}

pub fn verdict(unit: Transmission, gear: Gear, failed: [Part]) -> Verdict {
  // The input is called locked exactly when it can't turn forward.
  claim (result == :input_locked) == is_locked(unit, gear, failed)

  claim (result is :ratio(_)) == has_ratio(unit, gear, failed)

  // A ratio is exactly that of the slowest output, however the rest of the transmission turns.
  claim if result is :ratio(ratio) { is_ratio(unit, gear, failed, ratio) }

  claim if result == :output_held { not can_turn(unit, gear, failed) }

  // The output is called free exactly when it could either stand still or turn.
  claim (result == :output_free)
    == (can_stand_still(unit, gear, failed) and can_turn(unit, gear, failed))

  all = motions(unit, gear, failed)
  slowest = all.least(unknown_for(:output)) else return :input_locked
  if not slowest.is_zero() { return :ratio(Fraction(slowest.bottom, slowest.top)) }
  if all.share(unknown_for(:output)) is none { :output_free } else { :output_held }
}

pub fn drives(unit: Transmission, gear: Gear, failed: [Part]) -> Bool {
  claim result == has_ratio(unit, gear, failed)

  verdict(unit, gear, failed) is :ratio(_)
}

pub spec fn drives_forward(unit: Transmission, gear: Gear) -> Bool {
  opaque
  has_ratio(unit, gear, []) and any speeds: Wide {
    is_driven(unit, gear, [], speeds) and speed(speeds, :output) > 0
  }
}

pub fn is_forward(unit: Transmission, gear: Gear) -> Bool {
  claim result == drives_forward(unit, gear)

  verdict(unit, gear, []) is :ratio(ratio) and ratio.top > 0
}

// Whether the output can turn forward while the input stands still.
pub spec fn can_coast(unit: Transmission, gear: Gear, failed: [Part]) -> Bool {
  opaque
  any speeds: Wide {
    is_possible(unit, gear, failed, speeds)
      and speed(speeds, :input) == 0
      and speed(speeds, :output) > 0
  }
}

pub fn coasts(unit: Transmission, gear: Gear, failed: [Part]) -> Bool {
  claim result == can_coast(unit, gear, failed)

  motions(unit, gear, failed).rises_undriven(unknown_for(:output))
}

// Whether the failure lets the output turn more slowly than it otherwise could.
pub spec fn is_slowed(unit: Transmission, gear: Gear, failed: [Part]) -> Bool {
  opaque
  any slow: Wide {
    is_driven(unit, gear, failed, slow) and every sound: Wide {
      if is_driven(unit, gear, [], sound) { is_slower(slow, sound) }
    }
  }
}

pub proof fn ratios_compare(
  unit: Transmission,
  gear: Gear,
  failed: [Part],
  sound: Fraction,
  ratio: Fraction,
) {
  require is_ratio(unit, gear, [], sound) and is_ratio(unit, gear, failed, ratio)
  claim is_slowed(unit, gear, failed)
    == (ratio.top.abs() * sound.bottom > sound.top.abs() * ratio.bottom)

  is_slowest(unit, gear, [], sound)
  is_slowest(unit, gear, failed, ratio)
  prove every slow: Wide {
    every other: Wide {
      if is_driven(unit, gear, failed, slow) and is_driven(unit, gear, [], other) {
        compares(slow, ratio, other, sound)
      }
    }
  }
}

// In a drawing with no directions, as all once were, a ratio holds however the hardware turns.
pub proof fn is_rigid_without_directions(
  unit: Transmission,
  gear: Gear,
  failed: [Part],
  ratio: Fraction,
) {
  require every link in unit.links { link.ahead is none }
  require is_ratio(unit, gear, failed, ratio)
  claim every speeds: Wide {
    if is_possible(unit, gear, failed, speeds) { is_at(speeds, ratio) }
  } by {
    prove every slowest: Wide {
      if is_driven(unit, gear, failed, slowest) and is_at(slowest, ratio) { is_at(speeds, ratio) }
    } by {
      nudged_either_way(unit, gear, failed, ratio, slowest, speeds)
    }
  }
}

// A flag changes none of the ways that the hardware can turn, and so no ratio or speed.
pub proof fn ignores_flags(a: Transmission, b: Transmission, gear: Gear, failed: [Part]) {
  require transmission.differ_only_in_flags(a, b)
  claim every speeds: Wide {
    is_possible(a, gear, failed, speeds) == is_possible(b, gear, failed, speeds)
  }

  claim has_ratio(a, gear, failed) == has_ratio(b, gear, failed)
  claim every ratio: Fraction {
    is_ratio(a, gear, failed, ratio) == is_ratio(b, gear, failed, ratio)
  }

  claim every speeds: Wide {
    is_running(a, gear, failed, speeds) == is_running(b, gear, failed, speeds)
  }
}

spec fn is_at(speeds: Wide, ratio: Fraction) -> Bool {
  speed(speeds, :output) * ratio.top == speed(speeds, :input) * ratio.bottom
}

// Whatever a gear loses when a few parts fail, it also loses when more do.
pub proof fn survives_fewer_failures(unit: Transmission, gear: Gear, few: [Part], many: [Part]) {
  require every part in few { many.has(part) }
  claim if has_ratio(unit, gear, []) and has_ratio(unit, gear, many) { has_ratio(unit, gear, few) }
  claim if is_slowed(unit, gear, few) { is_slowed(unit, gear, many) }
  claim if can_coast(unit, gear, few) { can_coast(unit, gear, many) }

  // Each failure only adds to the ways that the hardware can turn.
  prove every speeds: Wide {
    if is_possible(unit, gear, [], speeds) { is_possible(unit, gear, few, speeds) }
  }

  prove every speeds: Wide {
    if is_possible(unit, gear, few, speeds) { is_possible(unit, gear, many, speeds) }
  }
}

// `share` is a fraction of the input's speed. It's none if the input doesn't settle it.
pub data Speed { point: Point, share: Fraction? }

pub fn member_speeds(unit: Transmission, gear: Gear, failed: [Part]) -> List<Speed> {
  // Every member and drum is listed, with the input and the output.
  claim result.map(found => found.point) == unit.turning_points()

  // A member goes without a speed exactly when the input can't turn, or doesn't settle it.
  claim every found in result {
    (found.share is none)
      == (is_locked(unit, gear, failed) or is_free(unit, gear, failed, found.point))
  }

  // A speed that's given is exact.
  claim every found in result {
    if found.share is some(share) {
      every speeds: Wide {
        if is_running(unit, gear, failed, speeds) {
          speed(speeds, found.point) * share.bottom == speed(speeds, :input) * share.top
        }
      }
    }
  }

  // No one-way is shown turning the wrong way, unless it's supposed to have failed.
  claim every link in unit.links {
    if link.ahead is not none and not failed.has(:link(link.id)) { is_shown_right(link, result) }
  }

  running = under_power(unit, gear, failed)
  shown =
    unit.turning_points().map(point => Speed { point, share: running.share(unknown_for(point)) })
  prove every found in shown { is_exact(unit, gear, failed, found) }
  prove every link in unit.links {
    if link.ahead is not none and not failed.has(:link(link.id)) { is_shown_right(link, shown) }
  } by {
    exact_speeds_are_right(unit, gear, failed, link, shown)
  }

  shown
}

spec fn is_shown(shown: [Speed], point: Point, share: Fraction) -> Bool {
  if point == :case { share.top == 0 } else { shown.has(Speed { point, share }) }
}

spec fn is_shown_right(link: Link, shown: [Speed]) -> Bool {
  every from: Fraction {
    every to: Fraction {
      if is_shown(shown, link.from, from) and is_shown(shown, link.to, to) {
        lead = to.top * from.bottom - from.top * to.bottom
        if link.ahead == End.to { lead >= 0 } else { lead <= 0 }
      }
    }
  }
}

// Whether the link can pass on a torque. A one-way that has a direction can't while it overruns.
pub spec fn holds(unit: Transmission, gear: Gear, failed: [Part], link: Link) -> Bool {
  opaque
  not failed.has(:link(link.id))
    and (link.kind == :shaft
      or gear.applied.has(link.id)
      or (link.ahead is not none and every speeds: Wide {
        if is_running(unit, gear, failed, speeds) {
          speed(speeds, link.from) == speed(speeds, link.to)
        }
      }))
}

pub fn holding_links(unit: Transmission, gear: Gear, failed: [Part]) -> List<Link> {
  claim result == unit.links.filter(link => holds(unit, gear, failed, link))

  running = under_power(unit, gear, failed)
  unit.links.filter(
    link => not failed.has(:link(link.id))
      and (gear.engages(link) or (link.ahead is not none and running.keeps(link_equation(link))))
  )
}

fn under_power(unit: Transmission, gear: Gear, failed: [Part]) -> Cone {
  claim result.system.drive == unknown_for(:input)
  claim every speeds: Wide {
    result.system.drives(speeds.values) == is_running(unit, gear, failed, speeds)
  }

  claim is_locked(unit, gear, failed)
    == every speeds: Wide { not is_running(unit, gear, failed, speeds) }

  all = motions(unit, gear, failed)
  slowest = all.least(unknown_for(:output)) else return all
  if slowest.is_zero() { all } else { all.at_floor(unknown_for(:output), slowest) }
}

fn motions(unit: Transmission, gear: Gear, failed: [Part]) -> Cone {
  claim result.system.drive == unknown_for(:input)
  claim every speeds: Wide {
    result.system.allows(speeds.values)
      == (is_possible(unit, gear, failed, speeds) and speed(speeds, :input) >= 0)
  }

  Cone(System {
    equations: equations(unit, gear, failed),
    limits: limits(unit, failed),
    drive: unknown_for(:input),
  })
}

fn equations(unit: Transmission, gear: Gear, failed: [Part]) -> List<Equation> {
  claim every speeds: Wide {
    linear.satisfies(speeds.values, result) == is_geared(unit, gear, failed, speeds)
  }

  var found: List<Equation> = [[term(1, :case)]]
  for link in unit.links {
    if gear.engages(link) and not failed.has(:link(link.id)) { found.push(link_equation(link)) }
  }

  for gearset in unit.gearsets {
    if not failed.has(:gearset(gearset.id)) { found.push(gearset_equation(gearset)) }
  }

  found
}

// How far each one-way runs ahead.
fn limits(unit: Transmission, failed: [Part]) -> List<Equation> {
  claim every speeds: Wide {
    cone.respects(speeds.values, result)
      == every link in unit.links { failed.has(:link(link.id)) or keeps_direction(link, speeds) }
  }

  var found = List<Equation>()
  for link in unit.links {
    if link.ahead is some(end) and not failed.has(:link(link.id)) {
      lead = if end == :from { 1 } else { -1 }
      found.push([term(lead, link.from), term(-lead, link.to)])
    }
  }

  found
}

pub fn link_equation(link: Link) -> Equation {
  claim every speeds: Wide {
    total(result, speeds.values) == speed(speeds, link.from) - speed(speeds, link.to)
  }

  [term(1, link.from), term(-1, link.to)]
}

pub fn gearset_equation(gearset: Gearset) -> Equation {
  claim every speeds: Wide {
    (total(result, speeds.values) == 0) == meshes(gearset, speeds)
  }

  sun: Int = gearset.teeth.sun
  ring: Int = if gearset.planets == :single { gearset.teeth.ring } else { -gearset.teeth.ring }
  [
    term(sun, :member(gearset.id, :sun)),
    term(ring, :member(gearset.id, :ring)),
    term(-(sun + ring), :member(gearset.id, :carrier)),
  ]
}

fn term(factor: Int, point: Point) -> Term { Term { factor, unknown: unknown_for(point) } }
