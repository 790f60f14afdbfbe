// Compares the loads that different gears put on a part, to tell whether it could be worn.
import ./balance { input_torque, is_balanced, unknown_for }
import ./cone { Cone }
import ./fraction { Fraction }
import ./linear { Wide }
import ./motion
import ./transmission { Gear, Part, Transmission }

// Whether this is the least share of the input's torque that the part can have, one way or the
// other.
spec fn is_least_load(unit: Transmission, gear: Gear, part: Part, load: Fraction) -> Bool {
  opaque
  (any torques: Wide {
    is_balanced(unit, gear, [], torques)
      and torques.values[unknown_for(part)].abs() * load.bottom
        == torques.values[input_torque] * load.top
  })
    and every torques: Wide {
      if is_balanced(unit, gear, [], torques) {
        torques.values[unknown_for(part)].abs() * load.bottom
          >= torques.values[input_torque] * load.top
      }
    }
}

// Whether the part must have more of the input's torque in one gear than it has to in another.
pub spec fn is_heavier(unit: Transmission, part: Part, heavy: Gear, light: Gear) -> Bool {
  opaque
  any b: Wide {
    is_balanced(unit, light, [], b) and every a: Wide {
      if is_balanced(unit, heavy, [], a) {
        a.values[unknown_for(part)].abs() * b.values[input_torque]
          > b.values[unknown_for(part)].abs() * a.values[input_torque]
      }
    }
  }
}

// The load that a part has to hold in a gear that needs it. That's settled, unless a one-way could
// take some of it.
fn least_load(unit: Transmission, gear: Gear, part: Part) -> Fraction {
  claim is_least_load(unit, gear, part, result)

  torques = Cone(balance.of(unit, gear, [], motion.holding_links(unit, gear, [])))
  least = torques.least(unknown_for(part)) else panic("a ratio can carry torque")
  least.abs()
}

pub fn least_load_by_gear(unit: Transmission, gears: [Gear], part: Part) -> List<Fraction> {
  claim result.size == gears.size
    and every at in 0..gears.size { is_least_load(unit, gears[at], part, result[at]) }

  gears.map(gear => least_load(unit, gear, part))
}

// Whether each of the heavy gears loads the part more than each of the light ones. All need it.
pub fn is_always_heavier(unit: Transmission, part: Part, heavy: [Gear], light: [Gear]) -> Bool {
  claim result == every a in heavy {
    every b in light { is_heavier(unit, part, a, b) }
  }

  (asked, held) = (least_load_by_gear(unit, heavy, part), least_load_by_gear(unit, light, part))
  prove every a in 0..heavy.size {
    every b in 0..light.size {
      is_heavier(unit, part, heavy[a], light[b]) == asked[a].exceeds(held[b])
    }
  } by {
    loads_compare(unit, part, heavy[a], asked[a], light[b], held[b])
  }

  asked.all(a => held.all(b => a.exceeds(b)))
}

// Comparing two fractions compares the torques that they stand for.
proof fn loads_compare(
  unit: Transmission,
  part: Part,
  heavy: Gear,
  x: Fraction,
  light: Gear,
  y: Fraction,
) {
  require is_least_load(unit, heavy, part, x) and is_least_load(unit, light, part, y)
  claim is_heavier(unit, part, heavy, light) == x.exceeds(y)
}
