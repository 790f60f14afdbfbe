// What a road test shows, in the terms that the diagnosis's claims use. None of this runs or calls
// the diagnosis, so a slip there can't change what its claims say.
import ./clues { Clue, Sign }
import ./diagnosis { Suspect }
import ./motion { can_coast, drives_forward, has_ratio, is_slowed }
import ./transmission { Gear, Link, Part, Transmission }
import ./wear

// Whether the gear would still pull, but with a slower output.
pub spec fn drops_without(unit: Transmission, gear: Gear, parts: [Part]) -> Bool {
  has_ratio(unit, gear, []) and has_ratio(unit, gear, parts) and is_slowed(unit, gear, parts)
}

// Whether the gear needs these parts: without them, it would drop or have no ratio.
pub spec fn is_lost_without(unit: Transmission, gear: Gear, parts: [Part]) -> Bool {
  drops_without(unit, gear, parts)
    or (has_ratio(unit, gear, []) and not has_ratio(unit, gear, parts))
}

pub spec fn has_every_direction(unit: Transmission) -> Bool {
  every link in unit.links { link.kind != :one_way or link.ahead is not none }
}

pub spec fn has_engine_braking(unit: Transmission, gear: Gear) -> Bool {
  has_every_direction(unit) and drives_forward(unit, gear) and not can_coast(unit, gear, [])
}

// Whether a Lower gear on this gear counts as one.
pub spec fn could_drop(unit: Transmission, gear: Gear) -> Bool {
  has_every_direction(unit) and any part in unit.parts() { drops_without(unit, gear, [part]) }
}

pub spec fn is_seen(unit: Transmission, clue: Clue) -> Bool {
  opaque
  gear = clue.gear
  is_lower = gear.mark == :lower_gear and could_drop(unit, gear)
  match clue.sign {
    :works => gear.mark == :works and has_ratio(unit, gear, [])
    :slips => gear.mark is :slips | :lower_gear and not is_lower and has_ratio(unit, gear, [])
    :lower_gear => is_lower
    :brakes => gear.braking == :brakes and has_engine_braking(unit, gear)
    :freewheels => gear.braking == :freewheels and has_engine_braking(unit, gear)
  }
}

// Every clue, in the chart's order.
pub spec fn seen(unit: Transmission) -> [Clue] {
  opaque
  unit.gears
    .flat_map(gear => Sign.all.map(sign => Clue { gear, sign }))
    .filter(clue => is_seen(unit, clue))
}

pub spec fn explains(unit: Transmission, clue: Clue, parts: [Part]) -> Bool {
  opaque
  match clue.sign {
    :slips => is_lost_without(unit, clue.gear, parts)
    :lower_gear => drops_without(unit, clue.gear, parts)
    :freewheels => can_coast(unit, clue.gear, parts)
    :works | :brakes => false
  }
}

pub spec fn rules_out(unit: Transmission, clue: Clue, parts: [Part]) -> Bool {
  opaque
  match clue.sign {
    :works => is_lost_without(unit, clue.gear, parts)
    :lower_gear => not has_ratio(unit, clue.gear, parts)
    :brakes => can_coast(unit, clue.gear, parts)
    :slips | :freewheels => false
  }
}

pub spec fn complaints(unit: Transmission) -> [Clue] {
  seen(unit).filter(clue => clue.is_complaint())
}

pub spec fn explained(unit: Transmission, parts: [Part]) -> [Clue] {
  complaints(unit).filter(clue => explains(unit, clue, parts))
}

pub spec fn working_gears_lost(unit: Transmission, parts: [Part]) -> [Gear] {
  unit.gears.filter(gear => gear.mark == :works and is_lost_without(unit, gear, parts))
}

pub spec fn is_uncleared(unit: Transmission, parts: [Part]) -> Bool {
  every clue in seen(unit) { not rules_out(unit, clue, parts) }
}

// Whether he would still have seen all that he did, had these parts failed. This goes by the marks
// themselves, and not by the clues that are made from them.
pub spec fn spares_what_was_seen(unit: Transmission, parts: [Part]) -> Bool {
  opaque
  every gear in unit.gears {
    (gear.mark != :works or not is_lost_without(unit, gear, parts))
      and (gear.mark != :lower_gear or not could_drop(unit, gear) or has_ratio(unit, gear, parts))
      and (gear.braking != :brakes
        or not has_engine_braking(unit, gear)
        or not can_coast(unit, gear, parts))
  }
}

pub spec fn could_have_failed(unit: Transmission, part: Part) -> Bool {
  is_uncleared(unit, [part]) and any clue in complaints(unit) { explains(unit, clue, [part]) }
}

// Whether the failure of all these parts would cause every complaint, and nothing rules it out.
pub spec fn fits(unit: Transmission, parts: [Part]) -> Bool {
  is_uncleared(unit, parts) and every clue in complaints(unit) { explains(unit, clue, parts) }
}

pub spec fn takes_more_than_one(unit: Transmission) -> Bool {
  complaints(unit).size > 0 and every part in unit.parts() { not fits(unit, [part]) }
}

// A cleared clutch, brake or band, where every complaint is a slip in a gear that needs it, and
// that loads it more than any working gear that needs it.
pub spec fn shows_wear(unit: Transmission, link: Link) -> Bool {
  opaque

  claim if result { not is_uncleared(unit, [:link(link.id)]) }

  part = Part.link(link.id)
  link.kind is :clutch | :brake | :band
    and not is_uncleared(unit, [part])
    and complaints(unit).size > 0
    and every slip in complaints(unit) {
      slip.sign == :slips
        and explains(unit, slip, [part])
        and every held in working_gears_lost(unit, [part]) {
          wear.is_heavier(unit, part, slip.gear, held)
        }
    }
}

// Whether there's a complaint, and neither one failure, nor two, nor one part's wear would fit.
pub spec fn nothing_fits(unit: Transmission) -> Bool {
  takes_more_than_one(unit)
    and (every a in unit.parts() {
      every b in unit.parts() { not fits(unit, [a, b]) }
    })
    and every link in unit.links { not shows_wear(unit, link) }
}

pub spec fn causes_its_complaints(unit: Transmission, suspect: Suspect) -> Bool {
  suspect.explains.size > 0 and every clue in suspect.explains {
    complaints(unit).has(clue) and explains(unit, clue, suspect.parts)
  }
}

pub spec fn is_one_part(unit: Transmission, suspect: Suspect) -> Bool {
  suspect.parts.size == 1 and unit.parts().has(suspect.parts[0])
}

pub spec fn is_fitting_pair(unit: Transmission, suspect: Suspect) -> Bool {
  suspect.parts.size == 2
    and suspect.fault == :failed
    and fits(unit, suspect.parts)
    and every part in suspect.parts { unit.parts().has(part) }
}

pub spec fn is_fairly_called_worn(unit: Transmission, suspect: Suspect) -> Bool {
  any link in unit.links {
    suspect.parts == [Part.link(link.id)] and shows_wear(unit, link)
  }
}

pub spec fn is_blamed(parts: [Part], found: [Suspect]) -> Bool {
  any suspect in found { suspect.parts == parts and suspect.fault == :failed }
}

pub spec fn is_called_worn(link: Link, found: [Suspect]) -> Bool {
  any suspect in found {
    suspect.parts == [Part.link(link.id)] and suspect.fault == :worn
  }
}

pub spec fn has_every_fitting_pair(unit: Transmission, found: [Suspect]) -> Bool {
  every a in unit.parts() {
    every b in unit.parts() {
      if fits(unit, [a, b]) { is_blamed([a, b], found) or is_blamed([b, a], found) }
    }
  }
}

// Whether the suspect is the failure of one weak spot, and would explain every complaint.
pub spec fn goes_first(unit: Transmission, suspect: Suspect) -> Bool {
  suspect.parts.size == 1
    and unit.is_weak_spot(suspect.parts[0])
    and suspect.fault == :failed
    and suspect.explains == complaints(unit)
}

pub spec fn outranks(unit: Transmission, a: Suspect, b: Suspect) -> Bool {
  not goes_first(unit, b) and (goes_first(unit, a) or outranks_on_evidence(unit, a, b))
}

pub spec fn has_fitting_weak_spots_first(unit: Transmission, found: [Suspect]) -> Bool {
  opaque
  every part in unit.parts() {
    if unit.is_weak_spot(part) and complaints(unit).size > 0 and fits(unit, [part]) {
      any at, suspect in found {
        suspect.parts == [part] and every earlier in 0..=at { goes_first(unit, found[earlier]) }
      }
    }
  }
}

// The order that takes no notice of flags.
pub spec fn outranks_on_evidence(unit: Transmission, a: Suspect, b: Suspect) -> Bool {
  if a.explains.size != b.explains.size { return a.explains.size > b.explains.size }
  if a.parts.size != b.parts.size { return a.parts.size < b.parts.size }
  if a.fault != b.fault { return a.fault == :failed }
  a.parts.count(part => unit.is_hard_part(part)) < b.parts.count(part => unit.is_hard_part(part))
}
