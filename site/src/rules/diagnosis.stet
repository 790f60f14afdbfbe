// Ranks the parts whose failure would fit a road test. It finds what a part does by solving each
// gear without it, so a part that's applied but carries nothing is neither blamed nor cleared.
import ./fraction { Fraction }
import ./motion
import ./torque
import ./transmission { Gear, Mark, Part, Transmission }

// A part that has failed holds nothing. One that's worn holds a light load, but not a heavy one.
pub type Fault = failed | worn

// One part, or two together. `explains` has the slipping gears that their fault accounts for.
pub data Suspect { parts: List<Part>, fault: Fault, explains: List<Gear> }

pub fn drives(unit: Transmission, gear: Gear, failed: [Part]) -> Bool {
  motion.verdict(unit, gear, failed) is :ratio(_)
}

// Whether the gear has a ratio, and would lose it if all of these parts failed.
pub fn needs(unit: Transmission, gear: Gear, parts: [Part]) -> Bool {
  not drives(unit, gear, parts) and drives(unit, gear, [])
}

// The gears that have this mark and count as evidence. One with no ratio can't show anything.
pub fn marked(unit: Transmission, mark: Mark) -> List<Gear> {
  unit.gears.filter(gear => gear.mark == mark and drives(unit, gear, []))
}

// The gears with this mark that need these parts.
pub fn needing(unit: Transmission, mark: Mark, parts: [Part]) -> List<Gear> {
  claim result == gears_lost(unit, mark, parts)

  unit.gears.filter(gear => gear.mark == mark and needs(unit, gear, parts))
}

pub fn suspects(unit: Transmission) -> List<Suspect> {
  // A part that a working gear needs is never blamed for complete failure, alone or with another.
  claim every suspect in result {
    if suspect.fault == :failed {
      spares_working_gears(unit, suspect.parts)
        and every part in suspect.parts { spares_working_gears(unit, [part]) }
    }
  }

  // Nobody is sent after a part for a slip that its failure wouldn't cause.
  claim every suspect in result { causes_its_slips(unit, suspect) }

  // A suspect is listed with all the slips that it would cause, each once, in the chart's order.
  claim every suspect in result { suspect.explains == gears_lost(unit, :slips, suspect.parts) }

  // A part that a slipping gear needs, and no working gear does, is never left off the list.
  claim every part in unit.parts() {
    if could_have_failed(unit, part) { is_blamed(part, result) }
  }

  // No suspect is listed below one that it outranks.
  claim every later in 0..result.size {
    every earlier in 0..later { not outranks(unit, result[later], result[earlier]) }
  }

  singles = single_failures(unit)
  slipping = marked(unit, :slips)
  is_explained = slipping.is_empty() or singles.any(it => it.explains.size == slipping.size)
  doubles = if is_explained { List<Suspect>() } else { double_failures(unit, slipping) }
  var found = singles + worn_parts(unit, slipping) + doubles
  found.sort_by(suspect => (-suspect.explains.size, rarity(unit, suspect)))
  found
}

// The claims use this and not `needs`, so that a slip there can't change what they say.
spec fn is_lost_without(unit: Transmission, gear: Gear, parts: [Part]) -> Bool {
  motion.verdict(unit, gear, parts) is not :ratio(_) and motion.verdict(unit, gear, []) is :ratio(_)
}

spec fn gears_lost(unit: Transmission, mark: Mark, parts: [Part]) -> [Gear] {
  unit.gears.filter(gear => gear.mark == mark and is_lost_without(unit, gear, parts))
}

spec fn outranks(unit: Transmission, a: Suspect, b: Suspect) -> Bool {
  if a.explains.size != b.explains.size { return a.explains.size > b.explains.size }
  if a.parts.size != b.parts.size { return a.parts.size < b.parts.size }
  if a.fault != b.fault { return a.fault == :failed }
  a.parts.count(part => unit.is_hard_part(part)) < b.parts.count(part => unit.is_hard_part(part))
}

spec fn spares_working_gears(unit: Transmission, parts: [Part]) -> Bool {
  every gear in unit.gears {
    if gear.mark == :works { not is_lost_without(unit, gear, parts) }
  }
}

spec fn causes_its_slips(unit: Transmission, suspect: Suspect) -> Bool {
  suspect.explains.size > 0 and every gear in suspect.explains {
    unit.gears.has(gear) and gear.mark == :slips and is_lost_without(unit, gear, suspect.parts)
  }
}

spec fn could_have_failed(unit: Transmission, part: Part) -> Bool {
  spares_working_gears(unit, [part])
    and any gear in unit.gears { gear.mark == :slips and is_lost_without(unit, gear, [part]) }
}

spec fn is_blamed(part: Part, found: [Suspect]) -> Bool {
  any suspect in found { suspect.parts == [part] and suspect.fault == :failed }
}

spec fn is_fair(unit: Transmission, suspect: Suspect) -> Bool {
  causes_its_slips(unit, suspect)
    and suspect.explains == gears_lost(unit, :slips, suspect.parts)
    and spares_working_gears(unit, suspect.parts)
    and every part in suspect.parts { spares_working_gears(unit, [part]) }
}

// A suspect's place on the list, from 1. Those that nothing tells apart share a place.
pub fn place(unit: Transmission, ranked: [Suspect], suspect: Suspect) -> Int {
  claim result == 1 + ranked.count(other => outranks(unit, other, suspect))

  own = (-suspect.explains.size, rarity(unit, suspect))
  1 + ranked.count(other => (-other.explains.size, rarity(unit, other)) < own)
}

// Settles ties. One fault comes before two, a failure before wear, and hard parts last.
fn rarity(unit: Transmission, suspect: Suspect) -> (Int, Int, Int) {
  (suspect.parts.size, Int(suspect.fault), suspect.parts.count(part => unit.is_hard_part(part)))
}

fn is_cleared(unit: Transmission, parts: [Part]) -> Bool {
  claim result == not spares_working_gears(unit, parts)

  unit.gears.any(gear => gear.mark == :works and needs(unit, gear, parts))
}

fn failure_of(unit: Transmission, parts: [Part]) -> Suspect? {
  claim if result is some(suspect) {
    suspect.parts == parts
      and causes_its_slips(unit, suspect)
      and spares_working_gears(unit, parts)
      and suspect.explains == gears_lost(unit, :slips, parts)
  }

  if is_cleared(unit, parts) { return none }
  explains = needing(unit, :slips, parts)
  if explains.is_empty() { none } else { Suspect { parts, fault: :failed, explains } }
}

fn single_failures(unit: Transmission) -> List<Suspect> {
  claim every suspect in result { is_fair(unit, suspect) }
  claim every part in unit.parts() {
    if could_have_failed(unit, part) { is_blamed(part, result) }
  }

  parts = unit.parts()
  var found = List<Suspect>()
  for done, part in parts {
    invariant every earlier in parts[..done] {
      if could_have_failed(unit, earlier) { is_blamed(earlier, found) }
    }

    if failure_of(unit, [part]) is some(suspect) { found.push(suspect) }
  }

  found
}

// The pairs of parts that would explain every slip between them.
fn double_failures(unit: Transmission, slipping: [Gear]) -> List<Suspect> {
  claim every suspect in result { is_fair(unit, suspect) }

  open = unit.parts().filter(part => not is_cleared(unit, [part]))
  var found = List<Suspect>()
  for first in 0..open.size {
    invariant every suspect in found { is_fair(unit, suspect) }

    for second in first + 1..open.size {
      invariant every suspect in found { is_fair(unit, suspect) }

      pair = [open[first], open[second]]
      if slipping.any(gear => drives(unit, gear, pair)) { continue }
      if failure_of(unit, pair) is some(suspect) { found.push(suspect) }
    }
  }

  found
}

// The friction parts that still hold in some gear, but carry more in every gear that slips.
fn worn_parts(unit: Transmission, slipping: [Gear]) -> List<Suspect> {
  claim every suspect in result {
    suspect.fault == :worn
      and causes_its_slips(unit, suspect)
      and suspect.explains == gears_lost(unit, :slips, suspect.parts)
  }

  var found = List<Suspect>()
  for link in unit.links {
    part = Part.link(link.id)
    if link.kind is :clutch | :brake | :band and could_be_worn(unit, part, slipping) {
      found.push(Suspect { parts: [part], fault: :worn, explains: needing(unit, :slips, [part]) })
    }
  }

  found
}

fn could_be_worn(unit: Transmission, part: Part, slipping: [Gear]) -> Bool {
  claim if result { gears_lost(unit, :slips, [part]).size > 0 }

  if not slipping.all(gear => needs(unit, gear, [part])) { return false }
  heaviest_held = loads_on(unit, part, :works).last() else return false
  lightest_slipped = loads_on(unit, part, :slips).first() else return false
  lightest_slipped.exceeds(heaviest_held)
}

// The part's share of the input's torque in each gear with this mark that needs it, lightest first.
pub fn loads_on(unit: Transmission, part: Part, mark: Mark) -> List<Fraction> {
  var shares = needing(unit, mark, [part]).filter_map(gear => {
    load = try torque.loads(unit, gear, []).first_where(it => it.part == part)
    load.share?.abs()
  })

  shares.sort_with((a, b) => b.exceeds(a))
  shares
}
