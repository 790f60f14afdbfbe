// How the report's claims follow from those on the list of suspects.
part of report

// What's used here of `diagnosis.suspects`'s claims.
spec fn is_diagnosis(unit: Transmission, suspects: [Suspect]) -> Bool {
  (every it in suspects { it.explains == gears_lost(unit, :slips, it.parts) })
    and (every it in suspects {
      evidence.is_one_part(unit, it) or evidence.is_fitting_pair(unit, it)
    })
    and (every it in suspects {
      if it.fault == :worn { evidence.is_fairly_called_worn(unit, it) }
    })
    and (every it in suspects {
      if it.fault == :failed {
        spares_working_gears(unit, it.parts)
          and every part in it.parts { spares_working_gears(unit, [part]) }
      }
    })
    and (every part in unit.parts() {
      if could_have_failed(unit, part) { is_blamed([part], suspects) }
    })
    and (every link in unit.links {
      if shows_wear(unit, link) { evidence.is_called_worn(link, suspects) }
    })
    and (not takes_more_than_one(unit) or evidence.has_every_fitting_pair(unit, suspects))
}

proof fn lists_agree(unit: Transmission, suspects: [Suspect], cleared: [Alibi]) {
  require is_diagnosis(unit, suspects)
  require every part: Part {
    has_alibi(part, cleared) == (unit.parts().has(part) and not spares_working_gears(unit, [part]))
  }

  claim every suspect in suspects {
    every part in suspect.parts { has_alibi(part, cleared) == (suspect.fault == :worn) }
  } by {
    prove unit.parts().has(part)
    prove spares_working_gears(unit, [part]) == (suspect.fault == :failed)
  }

  claim every part in unit.parts() {
    if any gear in slips(unit) { is_lost_without(unit, gear, [part]) } {
      has_alibi(part, cleared) or is_blamed([part], suspects)
    }
  } by {
    prove has_alibi(part, cleared) or could_have_failed(unit, part)
  }
}

proof fn loses_every_slip(unit: Transmission, parts: [Part]) {
  claim (gears_lost(unit, :slips, parts) == slips(unit)) == every gear in unit.gears {
    if is_slip(unit, gear) { is_lost_without(unit, gear, parts) }
  }
}

proof fn a_fit_would_be_listed(unit: Transmission, suspects: [Suspect]) {
  require is_diagnosis(unit, suspects)

  spec is_listed = any it in suspects { it.explains == slips(unit) }
  claim nothing_fits(unit) == (slips(unit).size > 0 and not is_listed)

  prove (slips(unit).size > 0) == any gear in unit.gears { is_slip(unit, gear) }
  prove every it in suspects {
    if it.explains == slips(unit) { not nothing_fits(unit) }
  } by {
    loses_every_slip(unit, it.parts)
    prove it.parts == [it.parts[0]] or it.parts == [it.parts[0], it.parts[1]]
  }

  prove every part in unit.parts() {
    if slips(unit).size > 0 and fits(unit, [part]) { is_listed }
  } by {
    loses_every_slip(unit, [part])
    prove could_have_failed(unit, part)
  }

  prove every a in unit.parts() {
    every b in unit.parts() {
      if takes_more_than_one(unit) and fits(unit, [a, b]) { is_listed }
    }
  } by {
    loses_every_slip(unit, [a, b])
    loses_every_slip(unit, [b, a])
  }

  prove every link in unit.links {
    if shows_wear(unit, link) { is_listed }
  } by {
    loses_every_slip(unit, [:link(link.id)])
  }
}
