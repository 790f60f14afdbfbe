// Compares answers that are worked out in different ways, on drawings that nobody chose.
import random
import ../drawing/flow { Flow }
import ./diagnosis
import ./drawings { mirrored, overapplied, scrambled, with_loops, with_one_ways }
import ./editing
import ./motion
import ./next_test
import ./report
import ./torque
import ./transmission { End, Gear, Part, Transmission }

// The diagram's colors come from torques, and the diagnosis from speeds.
test "a part has a definite load exactly when its gear needs it" {
  unit = scrambled(u64(each(0..150)))
  for gear in unit.gears {
    loaded = torque.loads(unit, gear, []).filter(it => it.share is not none).map(it => it.part)
    expect loaded == unit.parts().filter(part => diagnosis.needs(unit, gear, [part]))
  }
}

// The parts that the gear needs, or would come to need as others failed. It may skip the paths
// that don't use all of `kept`, which its caller has tried.
fn ever_needed(unit: Transmission, gear: Gear, failed: [Part], kept: [Part]) -> List<Part> {
  if not motion.drives(unit, gear, []) or diagnosis.needs(unit, gear, failed) { return [] }
  var spare: List<Part> = failed, path = List<Part>()
  for part in unit.parts() {
    if diagnosis.needs(unit, gear, spare + [part]) { path.push(part) } else { spare.push(part) }
  }

  // Any other path for the power avoids some part of this one.
  var found = copy path
  for at, part in path {
    if not kept.has(part) {
      found += ever_needed(unit, gear, failed + [part], kept + path[..at])
    }
  }

  found
}

test "a part is loaded exactly when it's on some path by which its gear could drive" {
  set_time_limit(2m)
  seed = each(0..100)
  unit = overapplied(u64(seed))
  gear = unit.gears[seed % unit.gears.size]
  on_a_path = ever_needed(unit, gear, [], [])
  expect torque.loads(unit, gear, []).map(it => it.part)
    == unit.parts().filter(part => on_a_path.has(part))
}

test "a working gear keeps its very ratio without the parts that are blamed" {
  seed = u64(each(0..150))
  unit = each(scrambled(seed), with_one_ways(seed))
  for suspect in diagnosis.suspects(unit).filter(it => it.fault == :failed) {
    for gear in unit.gears.filter(it => it.mark == :works and motion.drives(unit, it, [])) {
      expect motion.verdict(unit, gear, suspect.parts) == motion.verdict(unit, gear, [])
    }
  }
}

test "with one-ways too, a part is loaded exactly when it's on some path" {
  set_time_limit(2m)
  seed = each(0..150)
  unit = if seed % 5 == 0 { with_loops(with_one_ways(u64(seed))) } else { with_one_ways(u64(seed)) }
  for gear in unit.gears {
    on_a_path = ever_needed(unit, gear, [], [])
    expect torque.loads(unit, gear, []).map(it => it.part)
      == unit.parts().filter(part => on_a_path.has(part))
  }
}

test "where paths are exactly in balance too, a part is loaded exactly when it's on one" {
  set_time_limit(2m)
  unit = mirrored(u64(each(0..200)))
  on_a_path = ever_needed(unit, unit.gears[0], [], [])
  expect torque.loads(unit, unit.gears[0], []).map(it => it.part)
    == unit.parts().filter(part => on_a_path.has(part))
}

test "no one-way is shown turning or loaded the wrong way, whatever else has failed" {
  set_time_limit(2m)
  seed = each(0..150)
  unit = with_one_ways(u64(seed))
  failed = each([], [unit.parts()[seed % unit.parts().size]][..])
  for gear in unit.gears {
    flow = Flow {
      speeds: motion.member_speeds(unit, gear, failed),
      loads: torque.loads(unit, gear, failed),
    }

    for link in unit.links {
      if link.ahead is none or failed.has(:link(link.id)) { continue }
      sign = if link.ahead == End.to { 1.0 } else { -1.0 }
      load = flow.load(:link(link.id))
      if load is some(it) { expect it.sample * sign > 0.0 }
      to = if link.to == :case { 0.0 } else { flow.speed(link.to)?.to_float() else continue }
      lead = (to - (flow.speed(link.from)?.to_float() else continue)) * sign
      expect if load is none { lead >= 0.0 } else { lead == 0.0 }
    }
  }
}

fn with_flags(take unit: Transmission, seed: u64) -> Transmission {
  var rng = random.new(seed)
  for part in unit.parts() { unit = editing.changed(unit, :flag(part, rng.below(2) == 0)) }
  unit
}

test "flags change no ratio, speed or mark, and nothing in the findings but their order" {
  set_time_limit(2m)
  seed = u64(each(0..150))
  plain = with_one_ways(seed)
  flagged = with_flags(plain, seed)
  expect flagged.without_flags() == plain
  for gear in plain.gears {
    expect motion.verdict(flagged, gear, []) == motion.verdict(plain, gear, [])
    expect motion.member_speeds(flagged, gear, []) == motion.member_speeds(plain, gear, [])
  }

  (before, after) = (report.of(plain), report.of(flagged))
  expect report.Report { ..after, suspects: before.suspects, places: before.places } == before
  expect next_test.choose(flagged, after)?.sought == next_test.choose(plain, before)?.sought
}

test "weak spots that fit move to the front, and the rest keep their order and their ties" {
  set_time_limit(2m)
  seed = u64(each(0..300))
  plain = with_one_ways(seed)
  flagged = with_flags(plain, seed)
  (before, after) = (report.of(plain), report.of(flagged))
  complaints = before.complaints
  first = flagged.parts().filter(
    part => flagged.is_weak_spot(part)
      and complaints.size > 0
      and complaints.all(clue => clue.is_caused_by(plain, [part]))
      and before.cleared.all(alibi => alibi.part != part)
  )
  rest = before.suspects.filter(it => first.all(part => it.parts != [part]))
  expect after.suspects[..first.size].flat_map(it => it.parts) == first
  expect after.suspects[first.size..] == rest
  expect after.places
    == first.map(_ => 1)
      + diagnosis.places(plain, complaints, rest).map(place => first.size + place)
}
