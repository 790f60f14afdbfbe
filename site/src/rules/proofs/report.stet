// How the report's claims follow from those on the list of suspects.
part of report

// What's used here of `diagnosis.suspects`'s claims.
spec fn is_diagnosis(unit: Transmission, suspects: [Suspect]) -> Bool {
  (every it in suspects { it.explains == explained(unit, it.parts) })
    and (every it in suspects {
      evidence.is_one_part(unit, it) or evidence.is_fitting_pair(unit, it)
    })
    and (every it in suspects {
      if it.fault == :worn { evidence.is_fairly_called_worn(unit, it) }
    })
    and (every it in suspects {
      if it.fault == :failed {
        is_uncleared(unit, it.parts) and every part in it.parts { is_uncleared(unit, [part]) }
      }
    })
    and (every part in unit.parts() {
      if could_have_failed(unit, part) { is_blamed([part], suspects) }
    })
    and (every link in unit.links {
      if shows_wear(unit, link) { evidence.is_called_worn(link, suspects) }
    })
    and (not takes_more_than_one(unit) or evidence.has_every_fitting_pair(unit, suspects))
}

proof fn explains_them_all(unit: Transmission, parts: [Part]) {
  claim (explained(unit, parts) == evidence.complaints(unit))
    == every clue in evidence.complaints(unit) { explains(unit, clue, parts) }
}

proof fn a_fit_would_be_listed(unit: Transmission, suspects: [Suspect]) {
  require is_diagnosis(unit, suspects)

  spec is_listed = any it in suspects { it.explains == evidence.complaints(unit) }
  claim nothing_fits(unit) == (evidence.complaints(unit).size > 0 and not is_listed)

  prove every it in suspects {
    if it.explains == evidence.complaints(unit) { not nothing_fits(unit) }
  } by {
    prove it.parts == [it.parts[0]] or it.parts == [it.parts[0], it.parts[1]]
  }

  prove every part in unit.parts() {
    if evidence.complaints(unit).size > 0 and fits(unit, [part]) { is_listed }
  }

  prove every a in unit.parts() {
    every b in unit.parts() {
      if takes_more_than_one(unit) and fits(unit, [a, b]) { is_listed }
    }
  } by {
    explains_them_all(unit, [a, b])
    explains_them_all(unit, [b, a])
  }
}
