// All that the page concludes from a road test, together, so that its parts can't disagree.
import ./clues { Clue }
import ./diagnosis { Suspect }
import ./evidence {
  could_have_failed, explained, explains, fits, is_blamed, is_uncleared, nothing_fits, outranks,
  rules_out, seen, shows_wear, takes_more_than_one,
}
import ./transmission { Part, Transmission }

part proofs/report

// A part that can't have failed completely, and the clues that show it.
pub data Alibi { key part: Part, clues: List<Clue> }

// `places` has each suspect's place on the list.
pub data Report {
  complaints: List<Clue>,
  suspects: List<Suspect>,
  places: List<Int>,
  cleared: List<Alibi>,
  is_unexplained: Bool,
}

pub fn of(unit: Transmission) -> Report {
  claim result.complaints == evidence.complaints(unit)
  claim result.suspects == diagnosis.suspects(unit)
  claim result.cleared == alibis(unit, clues.of(unit))

  // A suspect's place is one more than the number of those that outrank it.
  claim result.places
    == result.suspects.map(it => 1 + result.suspects.count(other => outranks(unit, other, it)))

  // No part is both cleared and blamed for a failure, and only a cleared part is called worn.
  claim every suspect in result.suspects {
    every part in suspect.parts { has_alibi(part, result.cleared) == (suspect.fault == :worn) }
  }

  // Each part whose failure would explain a complaint is accounted for, on one list or the other.
  claim every part in unit.parts() {
    if any clue in evidence.complaints(unit) { explains(unit, clue, [part]) } {
      has_alibi(part, result.cleared) or is_blamed([part], result.suspects)
    }
  }

  // It says that no one part, and no two failures, would explain it all exactly when that's so.
  claim result.is_unexplained == nothing_fits(unit)

  observed = clues.of(unit)
  (suspects, cleared) = (diagnosis.suspects(unit), alibis(unit, observed))
  complaints = diagnosis.complaints_in(observed)
  proof a_fit_would_be_listed(unit, suspects)
  places = diagnosis.places(unit, complaints, suspects)
  is_unexplained = not diagnosis.are_explained(complaints, suspects)
  Report { complaints, suspects, places, cleared, is_unexplained }
}

spec fn has_alibi(part: Part, cleared: [Alibi]) -> Bool {
  any alibi in cleared { alibi.part == part }
}

fn alibis(unit: Transmission, observed: [Clue]) -> List<Alibi> {
  proved require observed == seen(unit)

  // The cleared parts are just those that a clue rules out, and each has all such clues.
  claim result.map(it => it.part) == unit.parts().filter(part => not is_uncleared(unit, [part]))
  claim every part: Part {
    has_alibi(part, result) == (unit.parts().has(part) and not is_uncleared(unit, [part]))
  }

  claim every alibi in result {
    alibi.clues == seen(unit).filter(clue => rules_out(unit, clue, [alibi.part]))
  }

  parts = unit.parts()
  var found = List<Alibi>()
  for part in parts {
    clearing = observed.filter(clue => clue.clears(unit, [part]))
    prove clearing.is_empty() == is_uncleared(unit, [part])
    if not clearing.is_empty() { found.push(Alibi { part, clues: clearing }) }
  }

  found
}
