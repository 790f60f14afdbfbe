// Why the diagnosis's shortcuts lose no suspect.
part of diagnosis

proof fn more_failures_lose_more(unit: Transmission, few: [Part], many: [Part]) {
  require every part in few { many.has(part) }
  claim every gear in unit.gears {
    if is_lost_without(unit, gear, few) { is_lost_without(unit, gear, many) }
  } by {
    motion.survives_fewer_failures(unit, gear, few, many)
  }
}

// So it's enough to try two different parts, neither of them cleared, and one way around.
proof fn about_a_fitting_pair(unit: Transmission, a: Part, b: Part) {
  require fits(unit, [a, b])
  claim spares_working_gears(unit, [a]) and spares_working_gears(unit, [b])
  claim fits(unit, [b, a])
  claim if a == b { fits(unit, [a]) }

  // A working gear that needed either part would be lost with the pair.
  more_failures_lose_more(unit, [a], [a, b])
  more_failures_lose_more(unit, [b], [a, b])
  if a == b { more_failures_lose_more(unit, [a, b], [a]) }
}

// A failure that loses as many gears as slip loses all of them.
proof fn as_many_is_all(unit: Transmission, gears: [Gear], parts: [Part]) {
  spec lost = gears.count(gear => gear.mark == :slips and is_lost_without(unit, gear, parts))
  spec slipping = gears.count(gear => is_slip(unit, gear))
  claim lost <= slipping
  claim (lost == slipping) == every gear in gears {
    if is_slip(unit, gear) { is_lost_without(unit, gear, parts) }
  }

  if gears.size > 0 { as_many_is_all(unit, gears[..gears.size - 1], parts) }
}

proof fn counting_finds_a_fit(unit: Transmission, singles: [Suspect], slipping: [Gear]) {
  require slipping == slips(unit)
  require every suspect in singles { is_fair(unit, suspect) and is_one_part(unit, suspect) }
  require every part in unit.parts() {
    if could_have_failed(unit, part) { is_blamed([part], singles) }
  }

  claim takes_more_than_one(unit)
    == (slipping.size > 0 and every suspect in singles { suspect.explains.size != slipping.size })

  prove every suspect in singles {
    (suspect.explains.size == slipping.size) == fits(unit, [suspect.parts[0]])
  } by {
    as_many_is_all(unit, unit.gears, suspect.parts)
  }
}

proof fn blame_is_kept(unit: Transmission, few: [Suspect], many: [Suspect]) {
  require every suspect in few { many.has(suspect) }
  claim if has_every_fitting_pair(unit, few) { has_every_fitting_pair(unit, many) }
}
