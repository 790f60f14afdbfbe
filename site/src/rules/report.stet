// All that the page concludes from a road test, together, so that its parts can't disagree.
import ./diagnosis { Suspect }
import ./evidence {
  could_have_failed, fits, gears_lost, is_blamed, is_lost_without, is_slip, nothing_fits,
  shows_wear, slips, spares_working_gears, takes_more_than_one,
}
import ./transmission { Gear, Part, Transmission }

part proofs/report

// A part that can't have failed completely, and the working gears that show it.
pub data Alibi { key part: Part, gears: List<Gear> }

pub data Report { suspects: List<Suspect>, cleared: List<Alibi>, is_unexplained: Bool }

pub fn of(unit: Transmission) -> Report {
  claim result.suspects == diagnosis.suspects(unit)
  claim result.cleared == alibis(unit)

  // No part is both cleared and blamed for a failure, and only a cleared part is called worn.
  claim every suspect in result.suspects {
    every part in suspect.parts { has_alibi(part, result.cleared) == (suspect.fault == :worn) }
  }

  // Each part that a slipping gear needs is accounted for, on one list or the other.
  claim every part in unit.parts() {
    if any gear in slips(unit) { is_lost_without(unit, gear, [part]) } {
      has_alibi(part, result.cleared) or is_blamed([part], result.suspects)
    }
  }

  // It says that no one part, and no two failures, would explain it all exactly when that's so.
  claim result.is_unexplained == nothing_fits(unit)

  (suspects, cleared) = (diagnosis.suspects(unit), alibis(unit))
  slipping = diagnosis.marked(unit, :slips)
  proof a_fit_would_be_listed(unit, suspects)
  is_explained = slipping.is_empty() or suspects.any(it => it.explains == slipping)
  Report { suspects, cleared, is_unexplained: not is_explained }
}

spec fn has_alibi(part: Part, cleared: [Alibi]) -> Bool {
  any alibi in cleared { alibi.part == part }
}

fn alibis(unit: Transmission) -> List<Alibi> {
  // The cleared parts are just those that a working gear needs, and each has all such gears.
  claim result.map(it => it.part)
    == unit.parts().filter(part => not spares_working_gears(unit, [part]))
  claim every part: Part {
    has_alibi(part, result) == (unit.parts().has(part) and not spares_working_gears(unit, [part]))
  }

  claim every alibi in result { alibi.gears == gears_lost(unit, :works, [alibi.part]) }

  parts = unit.parts()
  var found = List<Alibi>()
  for part in parts {
    gears = diagnosis.needing(unit, :works, [part])
    prove gears.is_empty() == spares_working_gears(unit, [part])
    if not gears.is_empty() { found.push(Alibi { part, gears }) }
  }

  found
}
