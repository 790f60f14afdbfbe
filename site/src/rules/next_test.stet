// Picks the test that would tell the rebuilder most.
import ./braking
import ./clues { Clue }
import ./diagnosis { Suspect }
import ./evidence { explains, has_engine_braking }
import ./motion { has_ratio }
import ./report { Report }
import ./transmission { Transmission }

// The complaint to look for, and the best suspects, divided by whether they would cause it.
pub data NextTest { sought: Clue, if_found: List<Suspect>, if_not: List<Suspect> }

// It's the test that divides the failures that fit every complaint most evenly, if any divides
// them.
pub fn choose(unit: Transmission, found: Report) -> NextTest? {
  // Nobody is sent to repeat a test, or to make one whose result might rule nothing out.
  claim if result is some(next) {
    is_untried(unit, next.sought) and next.if_found.size > 0 and next.if_not.size > 0
  }

  // Each result points to just those of the best suspects whose failure would give it.
  claim if result is some(next) { is_divided(unit, best_of(found), next) }

  best = found.suspects.filter(it => it.is_fitting_failure(found.complaints))
  options = untried(unit).map(sought => divided(unit, best, sought))
  useful = options.filter(it => not it.if_found.is_empty() and not it.if_not.is_empty())
  useful.min_by(it => max(it.if_found.size, it.if_not.size))
}

spec fn is_untried(unit: Transmission, sought: Clue) -> Bool {
  gear = sought.gear
  unit.gears.has(gear) and match sought.sign {
    :slips => gear.mark == :untested and has_ratio(unit, gear, [])
    :freewheels => gear.braking == :untested and has_engine_braking(unit, gear)
    else => false
  }
}

// The gears to drive come first, so that they win a tie.
fn untried(unit: Transmission) -> List<Clue> {
  claim every sought in result { is_untried(unit, sought) }

  to_drive = unit.gears.filter(gear => gear.mark == :untested and motion.drives(unit, gear, []))
  to_coast = unit.gears.filter(gear => gear.braking == :untested and braking.is_present(unit, gear))
  to_drive.map(gear => Clue { gear, sign: :slips })
    + to_coast.map(gear => Clue { gear, sign: :freewheels })
}

spec fn best_of(found: Report) -> [Suspect] {
  found.suspects.filter(it => it.fault == :failed and it.explains == found.complaints)
}

spec fn is_divided(unit: Transmission, best: [Suspect], next: NextTest) -> Bool {
  next.if_found == best.filter(it => explains(unit, next.sought, it.parts))
    and next.if_not == best.filter(it => not explains(unit, next.sought, it.parts))
}

fn divided(unit: Transmission, best: [Suspect], sought: Clue) -> NextTest {
  claim result.sought == sought and is_divided(unit, best, result)

  var if_found = List<Suspect>(), if_not = List<Suspect>()
  for suspect in best {
    if sought.is_caused_by(unit, suspect.parts) {
      if_found.push(suspect)
    } else {
      if_not.push(suspect)
    }
  }

  NextTest { sought, if_found, if_not }
}
