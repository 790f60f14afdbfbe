// Ranks the parts whose failure would fit a road test. It finds what a part does by solving each
// gear without it, so a part that's applied but carries nothing is neither blamed nor cleared.
import ./clues { Clue }
import ./effect
import ./evidence {
  causes_its_complaints, could_have_failed, explained, explains, fits, has_fitting_weak_spots_first,
  has_every_fitting_pair, is_blamed, is_called_worn, is_fairly_called_worn, is_fitting_pair,
  is_lost_without, is_one_part, is_uncleared, outranks, outranks_on_evidence, rules_out, seen,
  shows_wear, spares_what_was_seen, takes_more_than_one, working_gears_lost,
}
import ./transmission { Gear, Link, Part, Transmission }
import ./wear

part proofs/diagnosis

// A part that has failed holds nothing. One that's worn holds a light load, but not a heavy one.
pub type Fault = failed | worn

// One part, or two together. `explains` has the complaints that their fault accounts for.
pub data Suspect { parts: List<Part>, fault: Fault, explains: List<Clue> }

// A pair isn't a weak spot, even if both of its parts are.
pub fn Suspect.is_weak_spot(self, unit: Transmission) -> Bool {
  @parts is [part] and unit.is_weak_spot(part)
}

// Whether its fault, be that a failure or wear, accounts for every one of the complaints.
pub fn Suspect.fits_every(self, complaints: [Clue]) -> Bool { @explains == complaints }

// The same, for a complete failure alone.
pub fn Suspect.is_fitting_failure(self, complaints: [Clue]) -> Bool {
  @fault == :failed and @fits_every(complaints)
}

// Whether there's no complaint, or one of these suspects fits them all.
pub fn are_explained(complaints: [Clue], found: [Suspect]) -> Bool {
  complaints.is_empty() or found.any(suspect => suspect.fits_every(complaints))
}

// Whether the gear has a ratio, and would drop or have none if all of these parts failed.
pub fn needs(unit: Transmission, gear: Gear, parts: [Part]) -> Bool {
  claim result == is_lost_without(unit, gear, parts)

  effect.of(unit, gear, parts) != :unchanged
}

// The working gears that need these parts.
pub fn needing(unit: Transmission, parts: [Part]) -> List<Gear> {
  claim result == working_gears_lost(unit, parts)

  unit.gears.filter(gear => gear.mark == :works and needs(unit, gear, parts))
}

pub fn suspects(unit: Transmission) -> List<Suspect> {
  // No part or pair is blamed for a complete failure that would take away a working gear's ratio,
  // the pull in a Lower gear, or engine braking that he felt.
  claim every suspect in result {
    if suspect.fault == :failed {
      spares_what_was_seen(unit, suspect.parts)
        and every part in suspect.parts { spares_what_was_seen(unit, [part]) }
    }
  }

  claim every suspect in result {
    if suspect.fault == :failed {
      is_uncleared(unit, suspect.parts)
        and every part in suspect.parts { is_uncleared(unit, [part]) }
    }
  }

  // Nobody is sent after a part for a complaint that its failure wouldn't cause.
  claim every suspect in result { causes_its_complaints(unit, suspect) }

  // A suspect is listed with all the complaints that it would cause, each once, in the chart's
  // order.
  claim every suspect in result { suspect.explains == explained(unit, suspect.parts) }

  // A part whose failure explains a complaint, and that nothing clears, is never left off the list.
  claim every part in unit.parts() {
    if could_have_failed(unit, part) { is_blamed([part], result) }
  }

  // A suspect is one of the drawing's parts or, only if no one failure fits, a pair that does.
  claim every suspect in result {
    is_one_part(unit, suspect) or (takes_more_than_one(unit) and is_fitting_pair(unit, suspect))
  }

  // Every pair that fits is then listed, one way around or the other.
  claim if takes_more_than_one(unit) { has_every_fitting_pair(unit, result) }

  // Just those parts are called worn that the rule for wear picks out.
  claim every suspect in result {
    if suspect.fault == :worn { is_fairly_called_worn(unit, suspect) }
  }

  claim every link in unit.links {
    if shows_wear(unit, link) { is_called_worn(link, result) }
  }

  // No suspect is listed below one that it outranks.
  claim every later in 0..result.size {
    every earlier in 0..later { not outranks(unit, result[later], result[earlier]) }
  }

  // He needn't look past anything else to find a weak spot whose failure fits.
  claim has_fitting_weak_spots_first(unit, result)

  observed = clues.of(unit)
  singles = single_failures(unit, observed)
  complaints = complaints_in(observed)
  is_explained = are_explained(complaints, singles)
  proof a_single_fit_is_found(unit, singles)
  doubles = if is_explained { List<Suspect>() } else { double_failures(unit, observed) }
  spec fitting_pairs = doubles
  found = in_order(unit, complaints, singles + worn_parts(unit, observed) + doubles)
  proof blame_is_kept(unit, fitting_pairs, found)
  proof clues_cover_the_marks(unit, found)
  proof weak_spots_lead(unit, found)
  found
}

pub fn complaints_in(observed: [Clue]) -> List<Clue> {
  observed.filter(clue => clue.is_complaint())
}

fn in_order(unit: Transmission, complaints: [Clue], found: [Suspect]) -> List<Suspect> {
  proved require complaints == evidence.complaints(unit)
  claim is_permutation(result, found)
  claim every suspect in found { result.has(suspect) }
  claim every later in 0..result.size {
    every earlier in 0..later { not outranks(unit, result[later], result[earlier]) }
  }

  var ranked: List<Suspect> = found
  ranked.sort_with(
    (a, b) => standing(unit, complaints, a).is_ahead_of(standing(unit, complaints, b))
  )
  ranked
}

// Each suspect's place on the list, from 1. Those that nothing tells apart share a place.
pub fn places(unit: Transmission, complaints: [Clue], ranked: [Suspect]) -> List<Int> {
  proved require complaints == evidence.complaints(unit)
  claim result == ranked.map(it => 1 + ranked.count(other => outranks(unit, other, it)))

  // With nothing flagged, the places go by the evidence alone.
  claim if every part: Part { not unit.is_weak_spot(part) } {
    result == ranked.map(it => 1 + ranked.count(other => outranks_on_evidence(unit, other, it)))
  }

  standings = ranked.map(suspect => standing(unit, complaints, suspect))
  standings.map(own => 1 + standings.count(other => other.is_ahead_of(own)))
}

type Standing = fitting_weak_spot | on_evidence(Doubts)

// What counts against a suspect. Each field only settles a tie in those above it.
data Doubts { unexplained: Int, part_count: Int, is_only_worn: Bool, hard_parts: Int }
Doubts is Ordered

fn standing(unit: Transmission, complaints: [Clue], suspect: Suspect) -> Standing {
  if suspect.is_weak_spot(unit) and suspect.is_fitting_failure(complaints) {
    return :fitting_weak_spot
  }

  :on_evidence(Doubts {
    unexplained: complaints.size - suspect.explains.size,
    part_count: suspect.parts.size,
    is_only_worn: suspect.fault == :worn,
    hard_parts: suspect.parts.count(part => unit.is_hard_part(part)),
  })
}

// The weak spots whose failure fits all tie for first place.
fn Standing.is_ahead_of(self, other: Standing) -> Bool {
  match (self, other) {
    (_, :fitting_weak_spot) => false
    (:fitting_weak_spot, _) => true
    (:on_evidence(own), :on_evidence(others)) => own < others
  }
}

fn is_cleared(unit: Transmission, observed: [Clue], parts: [Part]) -> Bool {
  proved require observed == seen(unit)
  claim result == not is_uncleared(unit, parts)

  observed.any(clue => clue.clears(unit, parts))
}

spec fn is_sound_failure(unit: Transmission, suspect: Suspect) -> Bool {
  suspect.fault == :failed
    and causes_its_complaints(unit, suspect)
    and suspect.explains == explained(unit, suspect.parts)
    and is_uncleared(unit, suspect.parts)
}

spec fn is_fair(unit: Transmission, suspect: Suspect) -> Bool {
  is_sound_failure(unit, suspect) and every part in suspect.parts { is_uncleared(unit, [part]) }
}

fn caused_by(unit: Transmission, observed: [Clue], parts: [Part]) -> List<Clue> {
  proved require observed == seen(unit)
  claim result == explained(unit, parts)

  complaints_in(observed).filter(clue => clue.is_caused_by(unit, parts))
}

fn failure_of(unit: Transmission, observed: [Clue], parts: [Part]) -> Suspect? {
  proved require observed == seen(unit)
  claim if result is some(suspect) { suspect.parts == parts and is_sound_failure(unit, suspect) }
  claim if is_uncleared(unit, parts) and explained(unit, parts).size > 0 { result is not none }

  if is_cleared(unit, observed, parts) { return none }
  caused = caused_by(unit, observed, parts)
  if caused.is_empty() { none } else { Suspect { parts, fault: :failed, explains: caused } }
}

fn single_failures(unit: Transmission, observed: [Clue]) -> List<Suspect> {
  proved require observed == seen(unit)
  claim every suspect in result { is_fair(unit, suspect) and is_one_part(unit, suspect) }
  claim every part in unit.parts() {
    if could_have_failed(unit, part) { is_blamed([part], result) }
  }

  parts = unit.parts()
  var found = List<Suspect>()
  for part in parts {
    if failure_of(unit, observed, [part]) is some(suspect) { found.push(suspect) }
  }

  found
}

// The pairs of parts that would explain every complaint between them.
fn double_failures(unit: Transmission, observed: [Clue]) -> List<Suspect> {
  proved require observed == seen(unit) and takes_more_than_one(unit)
  claim every suspect in result { is_fair(unit, suspect) and is_fitting_pair(unit, suspect) }
  claim has_every_fitting_pair(unit, result)

  open = uncleared_parts(unit, observed)

  candidates = pairs(open)
  var found = List<Suspect>()
  for done, (a, b) in candidates {
    invariant every pair in candidates[..done] {
      if fits(unit, [pair.0, pair.1]) { is_blamed([pair.0, pair.1], found) }
    }

    if fitting_failure(unit, observed, [a, b]) is some(suspect) { found.push(suspect) }
  }

  prove every a in unit.parts() {
    every b in unit.parts() {
      if fits(unit, [a, b]) { is_blamed([a, b], found) or is_blamed([b, a], found) }
    }
  } by {
    about_a_fitting_pair(unit, a, b)
    prove open.has(a)
    prove open.has(b)
    prove candidates.has((a, b)) or candidates.has((b, a))
  }

  found
}

fn uncleared_parts(unit: Transmission, observed: [Clue]) -> List<Part> {
  proved require observed == seen(unit)
  claim every part: Part {
    result.has(part) == (unit.parts().has(part) and is_uncleared(unit, [part]))
  }

  unit.parts().filter(part => not is_cleared(unit, observed, [part]))
}

fn pairs(parts: [Part]) -> List<(Part, Part)> {
  claim every pair in result { parts.has(pair.0) and parts.has(pair.1) }
  claim every a in parts {
    every b in parts { a == b or result.has((a, b)) or result.has((b, a)) }
  }

  first = parts.first() else return []
  parts[1..].map(second => (first, second)) + pairs(parts[1..])
}

// Most pairs don't fit, so this gives up at the first complaint that isn't explained.
fn fitting_failure(unit: Transmission, observed: [Clue], parts: [Part]) -> Suspect? {
  proved require observed == seen(unit) and evidence.complaints(unit).size > 0
  claim (result is not none) == fits(unit, parts)
  claim if result is some(suspect) { suspect.parts == parts and is_sound_failure(unit, suspect) }

  if observed.any(clue => clue.is_complaint() and not clue.is_caused_by(unit, parts)) {
    return none
  }

  failure_of(unit, observed, parts)
}

// The friction parts that still hold somewhere, but carry more in every gear that slips.
fn worn_parts(unit: Transmission, observed: [Clue]) -> List<Suspect> {
  proved require observed == seen(unit)
  claim every suspect in result {
    is_one_part(unit, suspect) and is_fairly_called_worn(unit, suspect)
  }

  claim every suspect in result {
    suspect.fault == :worn
      and causes_its_complaints(unit, suspect)
      and suspect.explains == explained(unit, suspect.parts)
  }

  claim every link in unit.links {
    if shows_wear(unit, link) { is_called_worn(link, result) }
  }

  var found = List<Suspect>()
  for link in unit.links {
    if could_be_worn(unit, observed, link) {
      parts = [Part.link(link.id)]
      found.push(Suspect { parts, fault: :worn, explains: caused_by(unit, observed, parts) })
    }
  }

  found
}

fn could_be_worn(unit: Transmission, observed: [Clue], link: Link) -> Bool {
  proved require observed == seen(unit)
  claim result == shows_wear(unit, link)
  claim if result { explained(unit, [:link(link.id)]).size > 0 }

  part = Part.link(link.id)
  complaints = complaints_in(observed)
  if link.kind is not :clutch | :brake | :band or complaints.is_empty() { return false }
  if not complaints.all(clue => clue.sign == :slips and clue.is_caused_by(unit, [part])) {
    return false
  }

  // Braking is a light load, so only the gears that work are compared.
  is_cleared(unit, observed, [part])
    and wear.is_always_heavier(unit, part, complaints.map(clue => clue.gear), needing(unit, [part]))
}
