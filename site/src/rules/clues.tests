import ./drawings { undirected }
import ./examples
import ./editing

fn signs(unit: Transmission) -> List<Text> { of(unit).map(it => "{it.gear.name} {it.sign.name}") }

fn all_lower(take unit: Transmission) -> Transmission {
  for edit gear in unit.gears { gear.mark = :lower_gear }
  unit
}

test "Lower gear counts as Slips where no single failure could drop the gear" {
  expect signs(all_lower(examples.simpson()))
    == ["1st slips", "2nd lower_gear", "3rd lower_gear", "Manual 1st slips", "Reverse slips"]
  expect of(all_lower(examples.lepelletier())).map(it => it.sign) == List.filled(7, Sign.slips)
}

test "one one-way with no direction makes Lower gear a slip, and braking nothing" {
  var unit = undirected(examples.four_speed())
  unit = editing.changed(unit, :set_direction(6, :from))
  unit.gears[1].mark = :lower_gear
  unit.gears[4].braking = each(transmission.BrakingMark.brakes, :freewheels)
  expect effect.of(unit, unit.gears[1], [:link(5)]) is :drops(_)
  expect signs(unit) == ["2nd slips"]
}

test "a braking mark counts beside the other, and only where there's engine braking" {
  var unit = examples.simpson()
  for edit gear in unit.gears { gear.braking = :freewheels }
  unit.gears[1].mark = :works
  expect signs(unit) == ["2nd works", "2nd freewheels", "3rd freewheels", "Manual 1st freewheels"]
}

test "Lower gear is explained by a drop, and clears what the pull depends on" {
  unit = examples.simpson()
  clue = Clue { gear: unit.gears[1], sign: :lower_gear }
  expect unit.parts().filter(part => clue.is_caused_by(unit, [part])) == [:link(2)]
  expect unit.parts().filter(part => clue.clears(unit, [part])) == [:link(0), :link(6), :gearset(0)]

  // With the roller gone as well as the band, the car wouldn't pull.
  expect clue.clears(unit, [:link(2), :link(4)])
    and not clue.is_caused_by(unit, [:link(2), :link(4)])
}
