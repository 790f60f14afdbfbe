import json
import ./drawings { Recipe }
import ./examples
import ./well_formed { is_well_formed }

const front_sun = Point.member(0, :sun)

test "any changes leave a drawing that can be saved and opened again" (recipe: Recipe) {
  unit = recipe.drawing()
  expect is_well_formed(unit)
  expect json.try_decode<Transmission>(json.encode(unit)) == unit
}

test "removing a gearset takes its links and their ticks with it" {
  unit = changed(examples.simpson(), :remove(:gearset(1)))
  expect unit.links.map(it => it.name)
    == ["Forward clutch", "Direct clutch", "Kickdown band", "Front carrier spline"]
  expect unit.gears.map(it => it.applied.size) == [1, 2, 2, 1, 1, 0]
}

test "a new link doesn't inherit the ticks of the one whose id it takes" {
  removed = changed(examples.simpson(), :remove(:link(0)))
  unit = changed(removed, :add_link(:clutch, :input, :output))
  expect unit.link(0)?.name == "Clutch 1" and not unit.gears.any(it => it.applied.has(0))
}

test "a clutch from the case is a brake" {
  unit = changed(examples.simpson(), :add_link(:clutch, :case, front_sun))
  expect unit.links.last()
    == Link { id: 8, name: "Brake 1", kind: :brake, from: front_sun, to: :case }
}

test "pointless links and blank names are refused" {
  unit = examples.simpson()
  expect changed(unit, :add_link(:clutch, :input, :input)) fails Refusal { .. }
  expect changed(unit, :add_link(:shaft, :member(1, :sun), front_sun)) fails Refusal { .. }
  expect changed(unit, :rename(:gear(0), "  ")) fails Refusal { .. }
}

test "a sixth gearset is refused" {
  full = changed(examples.eight_speed(), :add_gearset)
  expect full.gearsets.last()?.name == "P5"
  expect changed(full, :add_gearset) fails Refusal { reason: "A drawing has room for 5 gearsets." }
}

test "a drawing with a loose end or a repeated id isn't well formed" {
  unit = examples.simpson()
  expect not is_well_formed(Transmission { ..unit, gearsets: unit.gearsets[..1] })
  expect not is_well_formed(Transmission { ..unit, gears: unit.gears + unit.gears })
}
