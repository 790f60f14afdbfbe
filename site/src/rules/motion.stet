// Works out how a transmission turns in one gear.
import ./fraction { Fraction }
import ./linear { Equation, Term, Unknown, Values, satisfies, spans, total }
import ./proportion
import ./transmission { Gear, Gearset, Link, Part, Point, Transmission, max_gearsets }

// A ratio is turns of the input for one turn of the output.
pub type Verdict = ratio(Fraction) | input_locked | output_free | output_held

pub fn unknown_for(point: Point) -> Unknown {
  match point {
    :case => 0
    :input => 1
    :output => 2
    :member(id, member) => 3 + 3 * id + Int(member)
    :drum(id) => 3 + 3 * max_gearsets + id
  }
}

claim every a: Point {
  every b: Point { (unknown_for(a) == unknown_for(b)) == (a == b) }
}

pub spec fn speed(speeds: Values, point: Point) -> Int { speeds[unknown_for(point)] }

// Willis's equation: seen from the carrier, the sun and the ring pass the same number of teeth.
pub spec fn meshes(gearset: Gearset, speeds: Values) -> Bool {
  carrier = speed(speeds, :member(gearset.id, :carrier))
  sun = (speed(speeds, :member(gearset.id, :sun)) - carrier) * gearset.teeth.sun
  ring = (speed(speeds, :member(gearset.id, :ring)) - carrier) * gearset.teeth.ring
  if gearset.planets == :single { sun == -ring } else { sun == ring }
}

// Whether the hardware could turn at these speeds. A part that has failed holds nothing.
pub spec fn is_possible(unit: Transmission, gear: Gear, failed: [Part], speeds: Values) -> Bool {
  speed(speeds, :case) == 0
    and every gearset in unit.gearsets {
      failed.has(:gearset(gearset.id)) or meshes(gearset, speeds)
    }
    and every link in unit.links {
      if (link.kind == :shaft or gear.applied.has(link.id)) and not failed.has(:link(link.id)) {
        speed(speeds, link.from) == speed(speeds, link.to)
      }
    }
}

spec fn is_locked(unit: Transmission, gear: Gear, failed: [Part]) -> Bool {
  every speeds: Values {
    if is_possible(unit, gear, failed, speeds) { speed(speeds, :input) == 0 }
  }
}

// Whether the point has two ways to turn that no one share of the input's speed would fit.
spec fn is_free(unit: Transmission, gear: Gear, failed: [Part], point: Point) -> Bool {
  any a: Values {
    any b: Values {
      is_possible(unit, gear, failed, a)
        and is_possible(unit, gear, failed, b)
        and speed(a, point) * speed(b, :input) != speed(b, point) * speed(a, :input)
    }
  }
}

// Whether the output turns with the input, at one ratio.
pub spec fn has_ratio(unit: Transmission, gear: Gear, failed: [Part]) -> Bool {
  opaque
  not is_free(unit, gear, failed, :output) and any speeds: Values {
    is_possible(unit, gear, failed, speeds)
      and speed(speeds, :input) != 0
      and speed(speeds, :output) != 0
  }
}

pub fn verdict(unit: Transmission, gear: Gear, failed: [Part]) -> Verdict {
  // The input is called locked exactly when it can't turn.
  claim (result == :input_locked) == is_locked(unit, gear, failed)

  claim (result is :ratio(_)) == has_ratio(unit, gear, failed)

  // A ratio is exact, however the rest of the transmission turns.
  claim if result is :ratio(ratio) {
    ratio.top != 0 and every speeds: Values {
      if is_possible(unit, gear, failed, speeds) {
        speed(speeds, :input) * ratio.bottom == speed(speeds, :output) * ratio.top
      }
    }
  }

  claim if result == :output_held {
    every speeds: Values {
      if is_possible(unit, gear, failed, speeds) { speed(speeds, :output) == 0 }
    }
  }

  // The output is called free exactly when no one ratio would fit it.
  claim (result == :output_free) == is_free(unit, gear, failed, :output)

  basis = motions(unit, gear, failed)
  if proportion.is_always_zero(basis, unknown_for(:input)) { return :input_locked }
  output = proportion.of(basis, unknown_for(:output), unknown_for(:input)) else return :output_free
  if output.is_zero() { :output_held } else { :ratio(Fraction(output.bottom, output.top)) }
}

// A gear that keeps a ratio when many parts fail also keeps one when just a few of those do.
pub proof fn survives_fewer_failures(unit: Transmission, gear: Gear, few: [Part], many: [Part]) {
  require every part in few { many.has(part) }
  claim if has_ratio(unit, gear, []) and has_ratio(unit, gear, many) { has_ratio(unit, gear, few) }

  // Each failure only adds to the ways that the hardware can turn.
  prove every speeds: Values {
    if is_possible(unit, gear, [], speeds) { is_possible(unit, gear, few, speeds) }
  }

  prove every speeds: Values {
    if is_possible(unit, gear, few, speeds) { is_possible(unit, gear, many, speeds) }
  }
}

// `share` is a fraction of the input's speed. It's none if the input doesn't settle it.
pub data Speed { point: Point, share: Fraction? }

pub fn member_speeds(unit: Transmission, gear: Gear, failed: [Part]) -> List<Speed> {
  // Every member and drum is listed, with the input and the output.
  claim result.map(found => found.point) == unit.turning_points()

  // A member goes without a speed exactly when the input can't turn, or doesn't settle it.
  claim every found in result {
    (found.share is none)
      == (is_locked(unit, gear, failed) or is_free(unit, gear, failed, found.point))
  }

  // A speed that's given is exact.
  claim every found in result {
    if found.share is some(share) {
      every speeds: Values {
        if is_possible(unit, gear, failed, speeds) {
          speed(speeds, found.point) * share.bottom == speed(speeds, :input) * share.top
        }
      }
    }
  }

  basis = motions(unit, gear, failed)
  prove proportion.is_always_zero(basis, unknown_for(:input)) == is_locked(unit, gear, failed)
  unit.turning_points().map(point => Speed {
    point,
    share: proportion.of(basis, unknown_for(point), unknown_for(:input)),
  })
}

fn motions(unit: Transmission, gear: Gear, failed: [Part]) -> List<Values> {
  claim every speeds in result { is_possible(unit, gear, failed, speeds) }
  claim every speeds: Values {
    if is_possible(unit, gear, failed, speeds) { spans(result, speeds) }
  }

  linear.solve(equations(unit, gear, failed))
}

fn equations(unit: Transmission, gear: Gear, failed: [Part]) -> List<Equation> {
  claim every speeds: Values {
    satisfies(speeds, result) == is_possible(unit, gear, failed, speeds)
  }

  var found: List<Equation> = [[term(1, :case)]]
  for link in unit.links {
    if gear.engages(link) and not failed.has(:link(link.id)) { found.push(link_equation(link)) }
  }

  for gearset in unit.gearsets {
    if not failed.has(:gearset(gearset.id)) { found.push(gearset_equation(gearset)) }
  }

  found
}

pub fn link_equation(link: Link) -> Equation {
  claim every speeds: Values {
    total(result, speeds) == speed(speeds, link.from) - speed(speeds, link.to)
  }

  [term(1, link.from), term(-1, link.to)]
}

pub fn gearset_equation(gearset: Gearset) -> Equation {
  claim every speeds: Values { (total(result, speeds) == 0) == meshes(gearset, speeds) }

  sun: Int = gearset.teeth.sun
  ring: Int = if gearset.planets == :single { gearset.teeth.ring } else { -gearset.teeth.ring }
  [
    term(sun, :member(gearset.id, :sun)),
    term(ring, :member(gearset.id, :ring)),
    term(-(sun + ring), :member(gearset.id, :carrier)),
  ]
}

fn term(factor: Int, point: Point) -> Term { Term { factor, unknown: unknown_for(point) } }
