// All that the page concludes from a road test, together, so that its parts can't disagree.
import ./clues { Clue }
import ./diagnosis { Suspect }
import ./evidence {
  complaints, could_have_failed, explained, explains, fits, is_blamed, is_uncleared, nothing_fits,
  rules_out, seen, shows_wear, takes_more_than_one,
}
import ./transmission { Part, Transmission }

part proofs/report

// A part that can't have failed completely, and the clues that show it.
pub data Alibi { key part: Part, clues: List<Clue> }

pub data Report {
  complaints: List<Clue>,
  suspects: List<Suspect>,
  cleared: List<Alibi>,
  is_unexplained: Bool,
}

pub fn of(unit: Transmission) -> Report {
  claim result.complaints == complaints(unit)
  claim result.suspects == diagnosis.suspects(unit)
  claim result.cleared == alibis(unit, clues.of(unit))

  // No part is both cleared and blamed for a failure, and only a cleared part is called worn.
  claim every suspect in result.suspects {
    every part in suspect.parts { has_alibi(part, result.cleared) == (suspect.fault == :worn) }
  }

  // Each part whose failure would explain a complaint is accounted for, on one list or the other.
  claim every part in unit.parts() {
    if any clue in complaints(unit) { explains(unit, clue, [part]) } {
      has_alibi(part, result.cleared) or is_blamed([part], result.suspects)
    }
  }

  // It says that no one part, and no two failures, would explain it all exactly when that's so.
  claim result.is_unexplained == nothing_fits(unit)

  all = clues.of(unit)
  (suspects, cleared) = (diagnosis.suspects(unit), alibis(unit, all))
  wrong = diagnosis.complaints_in(all)
  proof a_fit_would_be_listed(unit, suspects)
  is_explained = wrong.is_empty() or suspects.any(it => it.explains == wrong)
  Report { complaints: wrong, suspects, cleared, is_unexplained: not is_explained }
}

spec fn has_alibi(part: Part, cleared: [Alibi]) -> Bool {
  any alibi in cleared { alibi.part == part }
}

fn alibis(unit: Transmission, all: [Clue]) -> List<Alibi> {
  proved require all == seen(unit)

  // The cleared parts are just those that a clue rules out, and each has all such clues.
  claim result.map(it => it.part) == unit.parts().filter(part => not is_uncleared(unit, [part]))
  claim every part: Part {
    has_alibi(part, result) == (unit.parts().has(part) and not is_uncleared(unit, [part]))
  }

  claim every alibi in result {
    alibi.clues == seen(unit).filter(clue => rules_out(unit, clue, [alibi.part]))
  }

  parts = unit.parts()
  var found = List<Alibi>()
  for part in parts {
    clearing = all.filter(clue => clue.clears(unit, [part]))
    prove clearing.is_empty() == is_uncleared(unit, [part])
    if not clearing.is_empty() { found.push(Alibi { part, clues: clearing }) }
  }

  found
}
