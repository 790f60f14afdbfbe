// Works out what each part carries in a gear, with no friction and no inertia. A part pushes on
// the points that it joins in the proportions of its equation of motion, and the torques on each
// point have to balance.
import ./fraction { Fraction }
import ./linear { Equation, Term, Unknown }
import ./motion
import ./proportion
import ./transmission { Gear, Part, Point, Transmission, max_gearsets }

const input_torque = 0
const output_torque = 1

// `share` is a fraction of the input's torque, which a link passes from its first end to its
// second. It's none if other parts do the same job, since they could divide that in any way.
// `sample` is then from one of those ways.
pub data Load { part: Part, share: Fraction?, sample: F64 }

// The parts that carry any torque. There are none unless the gear has a ratio.
pub fn loads(unit: Transmission, gear: Gear, failed: [Part]) -> List<Load> {
  if motion.verdict(unit, gear, failed) is not :ratio(_) { return [] }
  holding = holding_parts(unit, gear).filter(((part, _)) => not failed.has(part))
  basis = linear.solve(unit.turning_points().map(point => balance(holding, point)))
  sample = basis.first_where(it => it[input_torque] != 0) else panic("a ratio can carry torque")
  all = holding.map(((part, _)) => Load {
    part,
    share: proportion.of(basis, unknown_for(part), input_torque),
    sample: F64(sample[unknown_for(part)]) / F64(sample[input_torque]),
  })

  all.filter(load => load.share != Fraction(0, 1))
}

fn unknown_for(part: Part) -> Unknown {
  match part {
    :gearset(id) => 2 + id
    :link(id) => 2 + max_gearsets + id
  }
}

fn holding_parts(unit: Transmission, gear: Gear) -> List<(Part, Equation)> {
  engaged = unit.links.filter(link => gear.engages(link))
  engaged.map(link => (Part.link(link.id), motion.link_equation(link)))
    + unit.gearsets.map(gearset => (Part.gearset(gearset.id), motion.gearset_equation(gearset)))
}

fn balance(holding: [(Part, Equation)], point: Point) -> Equation {
  var terms = List<Term>()
  if point == :input { terms.push(Term { factor: -1, unknown: input_torque }) }
  if point == :output { terms.push(Term { factor: 1, unknown: output_torque }) }
  for (part, equation) in holding {
    for term in equation {
      if term.unknown == motion.unknown_for(point) {
        terms.push(Term { factor: term.factor, unknown: unknown_for(part) })
      }
    }
  }

  terms
}
