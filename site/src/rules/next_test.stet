// Picks the untested gear that would tell the rebuilder most.
import ./clues
import ./diagnosis { Suspect }
import ./evidence { complaints, is_lost_without }
import ./motion { has_ratio }
import ./transmission { Gear, Transmission }

// The best suspects, divided by which result would leave them on the list.
pub data NextTest { gear: Gear, if_slips: List<Suspect>, if_works: List<Suspect> }

// It's the gear that divides the failures that fit every slip most evenly, if any divides them.
pub fn choose(unit: Transmission, suspects: [Suspect]) -> NextTest? {
  // Nobody is sent to drive a gear that he's tried, or one whose result might rule nothing out.
  claim if result is some(next) {
    unit.gears.has(next.gear)
      and next.gear.mark == :untested
      and has_ratio(unit, next.gear, [])
      and next.if_slips.size > 0
      and next.if_works.size > 0
  }

  // Each result points to just those of the best suspects whose failure would give it.
  claim if result is some(next) { is_divided(unit, best_of(unit, suspects), next) }

  wrong = diagnosis.complaints_in(clues.of(unit))
  best = suspects.filter(it => it.fault == :failed and it.explains == wrong)
  options = unit.gears
    .filter(gear => gear.mark == :untested and motion.drives(unit, gear, []))
    .map(gear => divided(unit, best, gear))
  useful = options.filter(it => not it.if_slips.is_empty() and not it.if_works.is_empty())
  useful.min_by(it => max(it.if_slips.size, it.if_works.size))
}

spec fn best_of(unit: Transmission, suspects: [Suspect]) -> [Suspect] {
  suspects.filter(it => it.fault == :failed and it.explains == complaints(unit))
}

spec fn is_divided(unit: Transmission, best: [Suspect], next: NextTest) -> Bool {
  next.if_slips == best.filter(it => is_lost_without(unit, next.gear, it.parts))
    and next.if_works == best.filter(it => not is_lost_without(unit, next.gear, it.parts))
}

fn divided(unit: Transmission, best: [Suspect], gear: Gear) -> NextTest {
  claim result.gear == gear and is_divided(unit, best, result)

  NextTest {
    gear,
    if_slips: best.filter(it => diagnosis.needs(unit, gear, it.parts)),
    if_works: best.filter(it => not diagnosis.needs(unit, gear, it.parts)),
  }
}
