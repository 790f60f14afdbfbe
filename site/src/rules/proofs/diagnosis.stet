// Why the diagnosis's shortcuts lose no suspect.
part of diagnosis

import ../motion

proof fn more_failures_lose_more(unit: Transmission, few: [Part], many: [Part]) {
  require every part in few { many.has(part) }
  claim every clue in seen(unit) {
    if rules_out(unit, clue, few) { rules_out(unit, clue, many) }
  } by {
    prove evidence.is_seen(unit, clue)
    motion.survives_fewer_failures(unit, clue.gear, few, many)
  }
}

proof fn same_failures_fit(unit: Transmission, one: [Part], other: [Part]) {
  require (every part in one { other.has(part) }) and every part in other { one.has(part) }
  claim if fits(unit, one) { fits(unit, other) }

  more_failures_lose_more(unit, other, one)
  prove every clue in evidence.complaints(unit) {
    if explains(unit, clue, one) { explains(unit, clue, other) }
  } by {
    motion.survives_fewer_failures(unit, clue.gear, one, other)
    motion.survives_fewer_failures(unit, clue.gear, other, one)
  }
}

// So it's enough to try two different parts, neither of them cleared, and one way around.
proof fn about_a_fitting_pair(unit: Transmission, a: Part, b: Part) {
  require fits(unit, [a, b])
  claim is_uncleared(unit, [a]) and is_uncleared(unit, [b])
  claim fits(unit, [b, a])
  claim if a == b { fits(unit, [a]) }

  // A clue that cleared either part would clear the pair.
  more_failures_lose_more(unit, [a], [a, b])
  more_failures_lose_more(unit, [b], [a, b])
  if a == b { same_failures_fit(unit, [a, b], [a]) }
}

proof fn a_single_fit_is_found(unit: Transmission, singles: [Suspect]) {
  require every suspect in singles { is_fair(unit, suspect) and is_one_part(unit, suspect) }
  require every part in unit.parts() {
    if could_have_failed(unit, part) { is_blamed([part], singles) }
  }

  claim takes_more_than_one(unit)
    == (evidence.complaints(unit).size > 0
      and every it in singles { it.explains != evidence.complaints(unit) })
}

proof fn every_mark_is_a_clue(unit: Transmission, parts: [Part]) {
  require is_uncleared(unit, parts)
  claim spares_what_was_seen(unit, parts)

  prove every gear in unit.gears {
    every sign: clues.Sign {
      if evidence.is_seen(unit, Clue { gear, sign }) { seen(unit).has(Clue { gear, sign }) }
    }
  }
}

proof fn clues_cover_the_marks(unit: Transmission, found: [Suspect]) {
  claim every suspect in found {
    if is_uncleared(unit, suspect.parts) { spares_what_was_seen(unit, suspect.parts) }
  } by {
    every_mark_is_a_clue(unit, suspect.parts)
  }

  claim every part: Part {
    if is_uncleared(unit, [part]) { spares_what_was_seen(unit, [part]) }
  }
}

proof fn blame_is_kept(unit: Transmission, few: [Suspect], many: [Suspect]) {
  require every suspect in few { many.has(suspect) }
  claim if has_every_fitting_pair(unit, few) { has_every_fitting_pair(unit, many) }
}

proof fn weak_spots_lead(unit: Transmission, found: [Suspect]) {
  require every suspect in found { suspect.explains == explained(unit, suspect.parts) }
  require every part in unit.parts() {
    if could_have_failed(unit, part) { is_blamed([part], found) }
  }

  require every later in 0..found.size {
    every earlier in 0..later { not outranks(unit, found[later], found[earlier]) }
  }

  claim has_fitting_weak_spots_first(unit, found)
}
