// Ranks the parts whose failure would fit a road test. It finds what a part does by solving each
// gear without it, so a part that's applied but carries nothing is neither blamed nor cleared.
import ./motion
import ./transmission { Gear, Mark, Part, Transmission }

// `explains` has the slipping gears that the suspect accounts for.
pub data Suspect { parts: List<Part>, explains: List<Gear> }

pub fn drives(unit: Transmission, gear: Gear, failed: [Part]) -> Bool {
  motion.verdict(unit, gear, failed) is :ratio(_)
}

// Whether the gear has a ratio, and would lose it if all of these parts failed.
pub fn needs(unit: Transmission, gear: Gear, parts: [Part]) -> Bool {
  not drives(unit, gear, parts) and drives(unit, gear, [])
}

// The gears that have this mark and count as evidence. One with no ratio can't show anything.
pub fn marked(unit: Transmission, mark: Mark) -> List<Gear> {
  unit.gears.filter(gear => gear.mark == mark and drives(unit, gear, []))
}

// The gears with this mark that need these parts.
pub fn needing(unit: Transmission, mark: Mark, parts: [Part]) -> List<Gear> {
  unit.gears.filter(gear => gear.mark == mark and needs(unit, gear, parts))
}

pub fn suspects(unit: Transmission) -> List<Suspect> {
  // A part that a working gear needs is never blamed for complete failure.
  claim every suspect in result {
    every part in suspect.parts {
      every gear in unit.gears {
        if gear.mark == :works { not needs(unit, gear, [part]) }
      }
    }
  }

  // The part that really failed is never left off the list.
  claim every part in unit.parts() {
    if could_have_failed(unit, part) {
      any suspect in result { suspect.parts == [part] }
    }
  }

  claim every at in 1..result.size { result[at - 1].explains.size >= result[at].explains.size }

  var found = single_failures(unit)
  found.sort_by(
    suspect => (-suspect.explains.size, suspect.parts.count(part => unit.is_hard_part(part)))
  )
  found
}

spec fn could_have_failed(unit: Transmission, part: Part) -> Bool {
  (any gear in unit.gears { gear.mark == :slips and needs(unit, gear, [part]) })
    and every gear in unit.gears {
      if gear.mark == :works { not needs(unit, gear, [part]) }
    }
}

fn single_failures(unit: Transmission) -> List<Suspect> {
  parts = unit.parts()
  var found = List<Suspect>()
  for done, part in parts {
    invariant every earlier in parts[..done] {
      if could_have_failed(unit, earlier) {
        any suspect in found { suspect.parts == [earlier] }
      }
    }

    if failure_of(unit, [part]) is some(suspect) { found.push(suspect) }
  }

  found
}

fn failure_of(unit: Transmission, parts: [Part]) -> Suspect? {
  if unit.gears.any(gear => gear.mark == :works and needs(unit, gear, parts)) { return none }
  explains = needing(unit, :slips, parts)
  if explains.is_empty() { none } else { Suspect { parts, explains } }
}
