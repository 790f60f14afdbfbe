import ./drawings { undirected }
import ./examples

fn applying(unit: Transmission, names: [Str]) -> Gear {
  Gear {
    id: 0,
    name: "Test",
    applied: unit.links.filter(it => names.has(it.name)).map(it => it.id),
  }
}

fn simpson_with(names: [Str]) -> Verdict {
  unit = examples.simpson()
  verdict(unit, applying(unit, names), [])
}

test "a Simpson gearset has the textbook's ratios, whatever its teeth" (
  front: transmission.Teeth,
  rear: transmission.Teeth,
) {
  var unit = examples.simpson()
  unit.gearsets[0].teeth = front
  unit.gearsets[1].teeth = rear
  first =
    Fraction((front.ring + front.sun) * rear.sun + front.sun * rear.ring, front.ring * rear.sun)
  expect unit.gears.map(gear => verdict(unit, gear, [])) == [
    :ratio(first),
    :ratio(Fraction(front.ring + front.sun, front.ring)),
    :ratio(Fraction(1, 1)),
    :ratio(first),
    :ratio(Fraction(-rear.ring, rear.sun)),
    :output_free,
  ]
}

test "too much applied locks the input, and too little frees the output" {
  expect simpson_with(["Direct clutch", "Kickdown band"]) == :input_locked
  expect simpson_with(["Forward clutch", "Kickdown band", "Low-reverse band"]) == :input_locked
  expect simpson_with(["Direct clutch"]) == :output_free
  expect simpson_with(["Kickdown band", "Low-reverse band"]) == :output_held
}

test "a failed part holds nothing" {
  unit = examples.simpson()
  (first, manual_first, roller) = (unit.gears[0], unit.gears[3], Part.link(4))
  expect verdict(unit, first, [roller]) == :output_free
  expect verdict(unit, manual_first, [roller]) == :ratio(Fraction(76, 31))
  expect verdict(unit, first, [:gearset(1)]) == :output_free
}

fn speeds_with(names: [Str]) -> List<Text> {
  unit = examples.simpson()
  member_speeds(unit, applying(unit, names), [])
    .map(it => it.share.map(share => "{share}") else "free")
}

test "each member has its speed, unless nothing settles it" {
  expect speeds_with(["Forward clutch"])
    == ["1", "-961/1064", "31/76", "1", "-961/1064", "0", "31/76", "31/76"].map(
      it => it.replace("-", "−")
    )
  expect speeds_with(["Kickdown band"]) == ["1", "0", "free", "free", "0", "free", "free", "free"]
}

test "no member has a speed while the input is locked" {
  unit = examples.simpson()
  found = member_speeds(unit, applying(unit, ["Direct clutch", "Kickdown band"]), [])
  expect found.size == 8 and found.all(it => it.share is none)
}

test "a drum has a speed too, which a broken shaft no longer passes on" {
  unit = undirected(examples.four_speed())
  (second, sun_shell) = (unit.gears[1], Part.link(8))
  settled = member_speeds(unit, second, [sun_shell])
    .filter_map(it => "{unit.point_name(it.point)} {try it.share}")
  expect settled == ["Input 1", "Sprag race 1", "Reverse drum 0", "Front sun 1"]
}

fn verdicts(unit: Transmission, failed: [Part]) -> List<Text> {
  unit.gears.map(gear => match verdict(unit, gear, failed) {
    :ratio(ratio) => "{ratio}"
    :input_locked => "locked"
    :output_free => "free"
    :output_held => "held"
  })
}

test "a roller that lets its carrier run ahead holds in first, and overruns above it" {
  unit = examples.simpson()
  expect verdicts(unit, []) == ["76/31", "45/31", "1", "76/31", "−31/14", "free"]

  // Without the kickdown band, second falls back on the roller.
  expect verdicts(unit, [:link(2)]) == ["76/31", "76/31", "1", "76/31", "−31/14", "free"]
}

test "a roller that's in backward frees first, and locks second and third" {
  var unit = examples.simpson()
  unit.links[4].ahead = :to
  expect verdicts(unit, []) == ["free", "locked", "locked", "76/31", "−31/14", "free"]

  // It now holds what the band does in reverse.
  expect verdicts(unit, [:link(3)])[3..5] == ["free", "−31/14"]
}

test "the speeds are those of the slowest output, and a sprag overruns in fourth" {
  unit = examples.four_speed()
  shares = unit.gears.map(gear => member_speeds(unit, gear, []).map(it => it.share))
  (race, front_sun, rear_carrier) = (1, 3, 7)
  expect shares[0][front_sun] == Fraction(1, 1) and shares[0][rear_carrier] == Fraction(0, 1)
  expect shares[3][front_sun] == Fraction(7, 3) and shares[3][race] == Fraction(1, 1)

  // In reverse, the race only has to stay behind the sun.
  expect shares[5][race] is none and shares[5][front_sun] == Fraction(-104, 78)
}
