// Compares answers that are worked out in different ways, on drawings that nobody chose.
import random
import ./diagnosis
import ./editing
import ./examples
import ./motion
import ./torque
import ./transmission { Kind, Mark, Teeth, Transmission }

// An example with large teeth, a few more links, a few changed ticks and a random road test.
fn scrambled(seed: u64) -> Transmission {
  var rng = random.new(seed)
  var unit = editing.changed(examples.all()[rng.below(4)], :add_gearset)
  for edit gearset in unit.gearsets {
    gearset.teeth = Teeth { sun: 150 + rng.below(30), ring: 181 + rng.below(20) }
  }

  points = unit.turning_points() + [:case]
  for _ in 0..rng.below(8) {
    (from, to) = (points[rng.below(points.size)], points[rng.below(points.size)])
    unit = editing.changed(unit, :add_link(Kind.all[rng.below(5)], from, to)) catch _ { continue }
  }

  for gear in copy unit.gears {
    link = unit.links[rng.below(unit.links.size)].id
    unit = editing.changed(unit, :apply(gear.id, link, true))
    unit = editing.changed(unit, :mark(gear.id, Mark.all[rng.below(3)]))
  }

  unit
}

// The diagram's colors come from torques, and the diagnosis from speeds.
test "a part has a definite load exactly when its gear needs it" {
  unit = scrambled(u64(each(0..150)))
  for gear in unit.gears {
    loaded = torque.loads(unit, gear, []).filter(it => it.share is not none).map(it => it.part)
    expect loaded == unit.parts().filter(part => diagnosis.needs(unit, gear, [part]))
  }
}

test "a working gear keeps its very ratio without the parts that are blamed" {
  unit = scrambled(u64(each(0..150)))
  for suspect in diagnosis.suspects(unit).filter(it => it.fault == :failed) {
    for gear in diagnosis.marked(unit, :works) {
      expect motion.verdict(unit, gear, suspect.parts) == motion.verdict(unit, gear, [])
    }
  }
}
