// Ranks the parts whose failure would fit a road test. It finds what a part does by solving each
// gear without it, so a part that's applied but carries nothing is neither blamed nor cleared.
import ./effect
import ./evidence {
  causes_its_slips, could_have_failed, fits, gears_lost, has_every_fitting_pair, is_blamed,
  is_called_worn, is_fairly_called_worn, is_fitting_pair, is_lost_without, is_one_part, is_slip,
  outranks, shows_wear, slips, spares_working_gears, takes_more_than_one,
}
import ./motion { has_ratio }
import ./torque
import ./transmission { Gear, Link, Mark, Part, Transmission }

part proofs/diagnosis

// A part that has failed holds nothing. One that's worn holds a light load, but not a heavy one.
pub type Fault = failed | worn

// One part, or two together. `explains` has the slipping gears that their fault accounts for.
pub data Suspect { parts: List<Part>, fault: Fault, explains: List<Gear> }

// Whether the gear has a ratio, and would drop or have none if all of these parts failed.
pub fn needs(unit: Transmission, gear: Gear, parts: [Part]) -> Bool {
  claim result == is_lost_without(unit, gear, parts)

  effect.of(unit, gear, parts) != :unchanged
}

// The gears that have this mark and count as evidence. One with no ratio can't show anything.
pub fn marked(unit: Transmission, mark: Mark) -> List<Gear> {
  claim result == unit.gears.filter(gear => gear.mark == mark and has_ratio(unit, gear, []))

  unit.gears.filter(gear => gear.mark == mark and motion.drives(unit, gear, []))
}

// The gears with this mark that need these parts.
pub fn needing(unit: Transmission, mark: Mark, parts: [Part]) -> List<Gear> {
  claim result == gears_lost(unit, mark, parts)

  unit.gears.filter(gear => gear.mark == mark and needs(unit, gear, parts))
}

pub fn suspects(unit: Transmission) -> List<Suspect> {
  // A part that a working gear needs is never blamed for complete failure, alone or with another.
  claim every suspect in result {
    if suspect.fault == :failed {
      spares_working_gears(unit, suspect.parts)
        and every part in suspect.parts { spares_working_gears(unit, [part]) }
    }
  }

  // Nobody is sent after a part for a slip that its failure wouldn't cause.
  claim every suspect in result { causes_its_slips(unit, suspect) }

  // A suspect is listed with all the slips that it would cause, each once, in the chart's order.
  claim every suspect in result { suspect.explains == gears_lost(unit, :slips, suspect.parts) }

  // A part that a slipping gear needs, and no working gear does, is never left off the list.
  claim every part in unit.parts() {
    if could_have_failed(unit, part) { is_blamed([part], result) }
  }

  // A suspect is one of the drawing's parts or, only if no one failure fits, a pair that does.
  claim every suspect in result {
    is_one_part(unit, suspect) or (takes_more_than_one(unit) and is_fitting_pair(unit, suspect))
  }

  // Every pair that fits is then listed, one way around or the other.
  claim if takes_more_than_one(unit) { has_every_fitting_pair(unit, result) }

  // Just those parts are called worn that the rule for wear picks out.
  claim every suspect in result {
    if suspect.fault == :worn { is_fairly_called_worn(unit, suspect) }
  }

  claim every link in unit.links {
    if shows_wear(unit, link) { is_called_worn(link, result) }
  }

  // No suspect is listed below one that it outranks.
  claim every later in 0..result.size {
    every earlier in 0..later { not outranks(unit, result[later], result[earlier]) }
  }

  singles = single_failures(unit)
  slipping = marked(unit, :slips)
  is_explained = slipping.is_empty() or singles.any(it => it.explains.size == slipping.size)
  proof counting_finds_a_fit(unit, singles, slipping)
  prove is_explained == not takes_more_than_one(unit)
  doubles = if is_explained { List<Suspect>() } else { double_failures(unit, slipping) }
  spec fitting_pairs = doubles
  found = in_order(unit, singles + worn_parts(unit, slipping) + doubles)
  proof blame_is_kept(unit, fitting_pairs, found)
  found
}

fn in_order(unit: Transmission, found: [Suspect]) -> List<Suspect> {
  claim is_permutation(result, found)
  claim every suspect in found { result.has(suspect) }
  claim every later in 0..result.size {
    every earlier in 0..later { not outranks(unit, result[later], result[earlier]) }
  }

  found.sorted_by(suspect => (-suspect.explains.size, rarity(unit, suspect)))
}

// A suspect's place on the list, from 1. Those that nothing tells apart share a place.
pub fn place(unit: Transmission, ranked: [Suspect], suspect: Suspect) -> Int {
  claim result == 1 + ranked.count(other => outranks(unit, other, suspect))

  own = (-suspect.explains.size, rarity(unit, suspect))
  1 + ranked.count(other => (-other.explains.size, rarity(unit, other)) < own)
}

// Settles ties. One fault comes before two, a failure before wear, and hard parts last.
fn rarity(unit: Transmission, suspect: Suspect) -> (Int, Int, Int) {
  (suspect.parts.size, Int(suspect.fault), suspect.parts.count(part => unit.is_hard_part(part)))
}

fn is_cleared(unit: Transmission, parts: [Part]) -> Bool {
  claim result == not spares_working_gears(unit, parts)

  unit.gears.any(gear => gear.mark == :works and needs(unit, gear, parts))
}

spec fn is_sound_failure(unit: Transmission, suspect: Suspect) -> Bool {
  suspect.fault == :failed
    and causes_its_slips(unit, suspect)
    and suspect.explains == gears_lost(unit, :slips, suspect.parts)
    and spares_working_gears(unit, suspect.parts)
}

spec fn is_fair(unit: Transmission, suspect: Suspect) -> Bool {
  is_sound_failure(unit, suspect)
    and every part in suspect.parts { spares_working_gears(unit, [part]) }
}

fn failure_of(unit: Transmission, parts: [Part]) -> Suspect? {
  claim if result is some(suspect) { suspect.parts == parts and is_sound_failure(unit, suspect) }
  claim if spares_working_gears(unit, parts) and gears_lost(unit, :slips, parts).size > 0 {
    result is not none
  }

  if is_cleared(unit, parts) { return none }
  explains = needing(unit, :slips, parts)
  if explains.is_empty() { none } else { Suspect { parts, fault: :failed, explains } }
}

fn single_failures(unit: Transmission) -> List<Suspect> {
  claim every suspect in result { is_fair(unit, suspect) and is_one_part(unit, suspect) }
  claim every part in unit.parts() {
    if could_have_failed(unit, part) { is_blamed([part], result) }
  }

  parts = unit.parts()
  var found = List<Suspect>()
  for part in parts {
    if failure_of(unit, [part]) is some(suspect) { found.push(suspect) }
  }

  found
}

// The pairs of parts that would explain every slip between them.
fn double_failures(unit: Transmission, slipping: [Gear]) -> List<Suspect> {
  proved require slipping == slips(unit) and takes_more_than_one(unit)
  claim every suspect in result { is_fair(unit, suspect) and is_fitting_pair(unit, suspect) }
  claim has_every_fitting_pair(unit, result)

  open = unit.parts().filter(part => not is_cleared(unit, [part]))
  prove every part in open {
    unit.parts().has(part) and spares_working_gears(unit, [part])
  }

  candidates = pairs(open)
  var found = List<Suspect>()
  for done, (a, b) in candidates {
    invariant every pair in candidates[..done] {
      if fits(unit, [pair.0, pair.1]) { is_blamed([pair.0, pair.1], found) }
    }

    if fitting_failure(unit, [a, b], slipping) is some(suspect) { found.push(suspect) }
  }

  prove every a in unit.parts() {
    every b in unit.parts() {
      if fits(unit, [a, b]) { is_blamed([a, b], found) or is_blamed([b, a], found) }
    }
  } by {
    about_a_fitting_pair(unit, a, b)
    prove candidates.has((a, b)) or candidates.has((b, a))
  }

  found
}

fn pairs(parts: [Part]) -> List<(Part, Part)> {
  claim every pair in result { parts.has(pair.0) and parts.has(pair.1) }
  claim every a in parts {
    every b in parts { a == b or result.has((a, b)) or result.has((b, a)) }
  }

  first = parts.first() else return []
  parts[1..].map(second => (first, second)) + pairs(parts[1..])
}

// Most pairs don't fit, so this gives up at the first slip that isn't explained.
fn fitting_failure(unit: Transmission, parts: [Part], slipping: [Gear]) -> Suspect? {
  proved require slipping == slips(unit) and slipping.size > 0
  claim (result is not none) == fits(unit, parts)
  claim if result is some(suspect) { suspect.parts == parts and is_sound_failure(unit, suspect) }

  if slipping.any(gear => not needs(unit, gear, parts)) { return none }
  failure_of(unit, parts)
}

// The friction parts that still hold in some gear, but carry more in every gear that slips.
fn worn_parts(unit: Transmission, slipping: [Gear]) -> List<Suspect> {
  proved require slipping == slips(unit)
  claim every suspect in result {
    is_one_part(unit, suspect) and is_fairly_called_worn(unit, suspect)
  }

  claim every suspect in result {
    suspect.fault == :worn
      and causes_its_slips(unit, suspect)
      and suspect.explains == gears_lost(unit, :slips, suspect.parts)
  }

  claim every link in unit.links {
    if shows_wear(unit, link) { is_called_worn(link, result) }
  }

  var found = List<Suspect>()
  for link in unit.links {
    if could_be_worn(unit, link, slipping) {
      parts = [Part.link(link.id)]
      found.push(Suspect { parts, fault: :worn, explains: needing(unit, :slips, parts) })
    }
  }

  found
}

fn could_be_worn(unit: Transmission, link: Link, slipping: [Gear]) -> Bool {
  proved require slipping == slips(unit)
  claim result == shows_wear(unit, link)
  claim if result { gears_lost(unit, :slips, [:link(link.id)]).size > 0 }

  part = Part.link(link.id)
  if link.kind is not :clutch | :brake | :band or slipping.is_empty() { return false }
  if not slipping.all(gear => needs(unit, gear, [part])) { return false }
  holding = needing(unit, :works, [part])
  not holding.is_empty() and torque.is_always_heavier(unit, part, slipping, holding)
}
