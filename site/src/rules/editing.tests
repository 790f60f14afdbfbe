import json
import ./drawings { Recipe, undirected }
import ./examples
import ./well_formed { is_well_formed }

const front_sun = Point.member(0, :sun)

test "any changes leave a drawing that can be saved and opened again" (recipe: Recipe) {
  unit = recipe.drawing()
  expect is_well_formed(unit)
  expect json.try_decode<Transmission>(json.encode(unit)) == unit
}

test "removing a gearset takes its links and their ticks with it" {
  unit = changed(undirected(examples.simpson()), :remove(:gearset(1)))
  expect unit.links.map(it => it.name)
    == ["Forward clutch", "Direct clutch", "Kickdown band", "Front carrier spline"]
  expect unit.gears.map(it => it.applied.size) == [1, 2, 2, 1, 1, 0]
}

test "a new link doesn't inherit the ticks of the one whose id it takes" {
  removed = changed(examples.simpson(), :remove(:link(0)))
  unit = changed(removed, :add_link(:clutch, :input, :output))
  expect unit.link(0)?.name == "Clutch 1" and not unit.gears.any(it => it.applied.has(0))
}

test "a clutch from the case is a brake" {
  unit = changed(examples.simpson(), :add_link(:clutch, :case, front_sun))
  expect unit.links.last()
    == Link { id: 8, name: "Brake 1", kind: :brake, from: front_sun, to: :case }
}

test "pointless links and blank names are refused" {
  unit = examples.simpson()
  expect changed(unit, :add_link(:clutch, :input, :input)) fails Refusal { .. }
  expect changed(unit, :add_link(:shaft, :member(1, :sun), front_sun)) fails Refusal { .. }
  expect changed(unit, :rename(:gear(0), "  ")) fails Refusal { .. }
}

test "a sixth gearset is refused" {
  full = changed(examples.eight_speed(), :add_gearset)
  expect full.gearsets.last()?.name == "P5"
  expect changed(full, :add_gearset) fails Refusal { reason: "A drawing has room for 5 gearsets." }
}

test "a drawing with a loose end or a repeated id isn't well formed" {
  unit = examples.simpson()
  expect not is_well_formed(Transmission { ..unit, gearsets: unit.gearsets[..1] })
  expect not is_well_formed(Transmission { ..unit, gears: unit.gears + unit.gears })
}

test "a change does what it says, and touches nothing else" {
  var before = undirected(examples.four_speed())
  (before.gears[4].mark, before.gears[4].braking) = (:works, :brakes)
  var after = copy before
  teeth = Teeth { sun: 10, ring: 200 }
  change = each(
    Change.set_title(" Job 7 "),
    :rename(:gearset(1), "New"),
    :rename(:drum(1), "New"),
    :rename(:link(1), "New"),
    :rename(:gear(1), "New"),
    :flag(:gearset(1), true),
    :flag(:link(1), true),
    :set_teeth(1, teeth),
    :set_planets(1, :double),
    :apply(1, 2, true),
    :apply(1, 1, false),
    :mark(1, :slips),
    :mark_braking(4, :freewheels),
    :clear_marks,
    :move_gear(4, 1),
    :remove(:gear(1)),
    :rewire(2, :shaft, :case, :output),
  )
  match change {
    :set_title(_) => after.name = "Job 7"
    :rename(:gearset(_), _) => after.gearsets[1].name = "New"
    :rename(:drum(_), _) => after.drums[1].name = "New"
    :rename(:link(_), _) => after.links[1].name = "New"
    :rename(:gear(_), _) => after.gears[1].name = "New"
    :flag(:gearset(_), _) => after.gearsets[1].is_weak = true
    :flag(:link(_), _) => after.links[1].is_weak = true
    :set_teeth(_, _) => after.gearsets[1].teeth = teeth
    :set_planets(_, _) => after.gearsets[1].planets = :double
    :apply(_, _, true) => after.gears[1].applied = [0, 1, 5, 2]
    :apply(_, _, false) => after.gears[1].applied = [0, 5]
    :mark(_, _) => after.gears[1].mark = :slips
    :mark_braking(_, _) => after.gears[4].braking = :freewheels
    :clear_marks => (after.gears[4].mark, after.gears[4].braking) = (:untested, :untested)
    :move_gear(_, _) => after.gears.swap(4, 5)
    :remove(_) => after.gears.remove(1)
    else => {
      after.links[2] = Link { ..before.links[2], kind: :shaft, from: :output, to: :case }
      after.gears[4].applied = [0, 1, 6, 7]
    }
  }

  expect changed(before, change) == after
}

test "there's room for just as many of each thing as the limits say" {
  (change, room) = each(
    (Change.add_gearset, 5),
    (:add_drum, 6),
    (:add_gear, 16),
    (:add_link(:clutch, :input, :output), 24),
  )
  var unit = Transmission { name: "Empty", gearsets: [] }
  for _ in 0..room { unit = changed(unit, change) }
  expect unit.parts().size + unit.drums.size + unit.gears.size == room
  expect changed(unit, change) fails Refusal { .. }
}

const low_roller = 4

fn roller_with(ahead: End) -> Transmission {
  changed(undirected(examples.simpson()), :set_direction(low_roller, ahead))
}

test "a direction takes a one-way's ticks, and it can't be given more" {
  var expected = undirected(examples.simpson())
  expected.links[low_roller].ahead = :from
  (expected.gears[0].applied, expected.gears[3].applied) = ([0], [0, 3])
  expect roller_with(:from) == expected
  expect changed(expected, :apply(4, low_roller, true)) == expected
}

test "only a one-way takes a direction" {
  expect changed(examples.simpson(), :set_direction(each(0, 2, 5, 20), :to)) == examples.simpson()
}

test "making a one-way another kind forgets its direction" {
  carrier = Point.member(1, :carrier)
  other = changed(roller_with(:from), :rewire(low_roller, each(Kind.band, :shaft), carrier, :case))
  expect changed(other, :rewire(low_roller, :one_way, carrier, :case)).links[low_roller].ahead
    is none
}

test "a direction stays with its end when a one-way is rewired, though the case goes last" {
  moved = changed(roller_with(:to), :rewire(low_roller, :one_way, :input, front_sun))
  expect moved.links[low_roller].ahead == End.to
  grounded = changed(moved, :rewire(low_roller, :one_way, :case, front_sun)).links[low_roller]
  expect grounded.from == front_sun and grounded.ahead == End.from
}

test "a fifth direction is refused, but one of four can be turned around or moved" {
  var unit = Transmission { name: "Rollers", gearsets: [] }
  for _ in 0..5 { unit = changed(unit, :add_link(:one_way, :input, :output)) }
  for id in 0..4 { unit = changed(unit, :set_direction(id, :to)) }
  expect changed(unit, :set_direction(4, :to)) fails Refusal {
    reason: "Only 4 one-ways in a drawing can have a direction.",
  }

  expect changed(unit, :set_direction(3, :from)).links[3].ahead == End.from
  moved = changed(changed(unit, :set_direction(0, none)), :set_direction(4, :from))
  expect moved.links.map(it => it.ahead) == [none, :to, :to, :to, :from]
}

fn weak_spots(unit: Transmission) -> List<Part> { unit.parts().filter(it => unit.is_weak_spot(it)) }

expect examples.all().all(unit => weak_spots(unit).is_empty())

test "a flag stays through any other change, for as long as its part does" (
  recipe: Recipe,
  change: Change,
) {
  if change is :flag(_, _) { return }
  var before = recipe.drawing()
  for part in before.parts() { before = changed(before, :flag(part, true)) }
  after = changed(before, change) catch _ { return }
  expect weak_spots(after) == after.parts().filter(part => before.parts().has(part))
}

test "new parts don't inherit the flags of a gearset and of the links that went with it" {
  var unit = examples.simpson()
  for part in [Part.gearset(1), :link(3)] { unit = changed(unit, :flag(part, true)) }
  for change in [Change.remove(:gearset(1)), :add_gearset, :add_link(:band, front_sun, :case)] {
    unit = changed(unit, change)
  }

  expect unit.parts().has(:gearset(1)) and unit.parts().has(:link(3))
  expect weak_spots(unit).is_empty()
}
