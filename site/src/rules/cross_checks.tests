// Compares answers that are worked out in different ways, on drawings that nobody chose.
import ./diagnosis
import ./drawings { overapplied, scrambled }
import ./motion
import ./torque
import ./transmission { Gear, Part, Transmission }

// The diagram's colors come from torques, and the diagnosis from speeds.
test "a part has a definite load exactly when its gear needs it" {
  unit = scrambled(u64(each(0..150)))
  for gear in unit.gears {
    loaded = torque.loads(unit, gear, []).filter(it => it.share is not none).map(it => it.part)
    expect loaded == unit.parts().filter(part => diagnosis.needs(unit, gear, [part]))
  }
}

// The parts that the gear needs, or would come to need as others failed. It may skip the paths
// that don't use all of `kept`, which its caller has tried.
fn ever_needed(unit: Transmission, gear: Gear, failed: [Part], kept: [Part]) -> List<Part> {
  if not diagnosis.drives(unit, gear, failed) { return [] }
  var spare: List<Part> = failed, path = List<Part>()
  for part in unit.parts() {
    if diagnosis.drives(unit, gear, spare + [part]) { spare.push(part) } else { path.push(part) }
  }

  // Any other path for the power avoids some part of this one.
  var found = copy path
  for at, part in path {
    if not kept.has(part) {
      found += ever_needed(unit, gear, failed + [part], kept + path[..at])
    }
  }

  found
}

test "a part is loaded exactly when it's on some path by which its gear could drive" {
  set_time_limit(2m)
  seed = each(0..100)
  unit = overapplied(u64(seed))
  gear = unit.gears[seed % unit.gears.size]
  on_a_path = ever_needed(unit, gear, [], [])
  expect torque.loads(unit, gear, []).map(it => it.part)
    == unit.parts().filter(part => on_a_path.has(part))
}

test "a working gear keeps its very ratio without the parts that are blamed" {
  unit = scrambled(u64(each(0..150)))
  for suspect in diagnosis.suspects(unit).filter(it => it.fault == :failed) {
    for gear in diagnosis.marked(unit, :works) {
      expect motion.verdict(unit, gear, suspect.parts) == motion.verdict(unit, gear, [])
    }
  }
}
