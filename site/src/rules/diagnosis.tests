import random
import ./examples
import ./transmission { BrakingMark, Mark }

fn road_tested(take unit: Transmission, works: [Str], slips: [Str]) -> Transmission {
  for edit gear in unit.gears {
    if works.has(gear.name) { gear.mark = :works }
    if slips.has(gear.name) { gear.mark = :slips }
  }

  unit
}

fn ranking(unit: Transmission) -> List<Text> {
  suspects(unit).map(suspect => {
    parts = suspect.parts.map(part => unit.part_name(part)).join(" + ")
    wear = if suspect.fault == :worn { " (worn)" } else { "" }
    "{parts}{wear}: {suspect.explains.map(it => it.gear.name).join(" ")}"
  })
}

test "no second, fourth or reverse points to the sun shell" {
  unit = road_tested(examples.four_speed(), ["1st", "3rd"], ["2nd", "4th", "Reverse"])
  expect ranking(unit) == [
    "Sun shell: 2nd 4th Reverse",
    "Rear ring spline: 2nd 4th Reverse",
    "Rear gearset: 2nd 4th Reverse",
    "2-4 band: 2nd 4th",
    "Reverse clutch: Reverse",
    "Low-reverse brake: Reverse",
  ]
}

test "manual first doesn't clear the roller, since the band holds the same drum" {
  unit = road_tested(examples.simpson(), ["Manual 1st"], ["1st"])
  expect ranking(unit) == ["Low roller: 1st"]
}

test "fourth doesn't clear the forward clutch, which is applied there but carries nothing" {
  unit = road_tested(examples.four_speed(), ["4th", "Manual 1st"], ["1st", "2nd", "3rd"])
  expect ranking(unit)[..2] == ["Forward clutch: 1st 2nd 3rd", "Forward sprag: 1st 2nd 3rd"]
}

test "nothing is suspected until a gear that has a ratio slips" {
  expect suspects(examples.simpson()).is_empty()
  expect suspects(road_tested(examples.simpson(), ["1st"], ["Neutral"])).is_empty()
}

test "whichever part is broken, a full road test explains every slip by it" {
  unit = examples.all()[each(0..4)]
  for part in unit.parts() {
    var driven = copy unit
    for edit gear in driven.gears {
      gear.mark = if needs(unit, gear, [part]) { :slips } else { :works }
    }

    // The overrun clutch only doubles the forward clutch and sprag, so no gear slips without it.
    slipping = complaints_in(clues.of(driven))
    is_found = suspects(driven).any(it => it.parts == [part] and it.explains == slipping)
    expect if unit.part_name(part) == "Overrun clutch" { slipping.is_empty() } else { is_found }
  }
}

test "a clutch that holds third's light load can only be worn" {
  unit = road_tested(examples.simpson(), ["1st", "2nd", "3rd"], ["Reverse"])
  expect ranking(unit) == ["Low-reverse band: Reverse", "Direct clutch (worn): Reverse"]
}

test "a clutch that holds reverse's heavy load isn't even worn" {
  expect ranking(road_tested(examples.simpson(), ["1st", "2nd", "Reverse"], ["3rd"])).is_empty()
}

test "wear doesn't explain a slip at the very load that the part holds elsewhere" {
  expect ranking(road_tested(examples.simpson(), ["1st"], ["2nd"])) == ["Kickdown band: 2nd"]
}

test "two parts are blamed together when no one part fits" {
  unit = road_tested(examples.simpson(), ["1st"], ["2nd", "3rd", "Reverse"])
  expect ranking(unit) == [
    "Direct clutch + Kickdown band: 2nd 3rd Reverse",
    "Direct clutch: 3rd Reverse",
    "Kickdown band: 2nd",
    "Low-reverse band: Reverse",
  ]
}

test "two parts that back each other up can't both have failed while their gear works" {
  unit = road_tested(examples.simpson(), ["3rd", "Manual 1st"], ["1st", "Reverse"])
  expect ranking(unit) == ["Low-reverse band: Reverse", "Low roller: 1st"]
}

test "wear is judged by the heaviest load that the part holds" {
  expect ranking(road_tested(examples.simpson(), ["1st", "3rd"], ["2nd"])) == ["Kickdown band: 2nd"]
}

test "two parts that back each other up are blamed together, though neither loses a gear alone" {
  unit = road_tested(examples.four_speed(), ["4th", "Reverse"], ["Manual 1st"])
  expect ranking(unit) == ["Front carrier spline: Manual 1st", "Front gearset: Manual 1st"]

  // A gear that needs the front gearset, but none of its sun's clutches, clears those two.
  var cleared = copy unit
  cleared.links.push(transmission.Link {
    id: 12,
    name: "Spare",
    kind: :clutch,
    from: :input,
    to: :member(0, :sun),
  })

  cleared.gears.push(Gear { id: 6, name: "Spare 1st", applied: [12, 7], mark: :works })
  expect ranking(cleared)
    == ["Forward clutch + Overrun clutch: Manual 1st", "Forward sprag + Overrun clutch: Manual 1st"]
}

test "a brake or a band can be worn, but a one-way in its place can't" {
  // Brake D holds 2.65 times the input's torque in first, and 4.92 times the other way in reverse.
  var unit = road_tested(examples.lepelletier(), ["1st", "2nd", "5th"], ["Reverse"])
  unit.links[3].kind = each(transmission.Kind.brake, :band, :one_way)
  expect ranking(unit).has("Brake D (worn): Reverse") == (unit.links[3].kind != :one_way)
}

// The Simpson's power flow, traced by hand, so that it owes nothing to the solver.
fn simpson_loses(gear: Str, failed: [Text]) -> Bool {
  front: List<Str> = ["Forward clutch", "Front gearset", "Front carrier spline"]
  rear: List<Str> = ["Sun shaft", "Rear gearset", "Rear ring spline"]
  needed: List<Str> = match gear {
    "1st" => front + rear + ["Low roller"]
    "2nd" => front + ["Kickdown band"]
    "3rd" => front + ["Direct clutch"]
    "Manual 1st" if failed.has("Low roller") => front + rear + ["Low-reverse band"]
    "Manual 1st" => front + rear
    "Reverse" => rear + ["Direct clutch", "Low-reverse band"]
    else => []
  }

  failed.any(name => needed.has(name))
}

test "each of a Simpson's 243 road tests lists the failures that were traced by hand, once each" {
  var unit = examples.simpson()
  unit.gears.retain(gear => gear.name != "Neutral")
  for edit gear in unit.gears { gear.mark = Mark.all[each(0..3)] }
  tried = unit.gears.filter(gear => gear.mark != :untested)
  names = unit.parts().map(part => unit.part_name(part))

  var singles = List<List<Text>>(), doubles = List<List<Text>>()
  var is_settled = tried.all(gear => gear.mark == :works)
  for at, name in names {
    lost = tried.filter(gear => simpson_loses(gear.name, [name]))
    if lost.size > 0 and lost.all(gear => gear.mark == :slips) { singles.push([name]) }
    if lost == tried.filter(gear => gear.mark == :slips) { is_settled = true }
    for other in names[at + 1..] {
      if tried.all(gear => simpson_loses(gear.name, [name, other]) == (gear.mark == :slips)) {
        doubles.push([name, other])
      }
    }
  }

  failures = suspects(unit).filter(it => it.fault == :failed)
  expected = if is_settled { singles } else { singles + doubles }
  expect failures.map(it => it.parts.map(part => unit.part_name(part))).sorted()
    == expected.sorted()
}

// Second and third fall back on first, if all that it needs is sound.
fn simpson_pulls(gear: Str, failed: [Text]) -> Bool {
  not simpson_loses(gear, failed) or (gear is "2nd" | "3rd" and not simpson_loses("1st", failed))
}

// The roller can't hold on the overrun, so it may as well have failed.
fn simpson_brakes(gear: Str, failed: [Text]) -> Bool {
  gear is "2nd" | "3rd" | "Manual 1st" and not simpson_loses(gear, failed + ["Low roller"])
}

// How many complaints the failure would explain, or none if it would take away something that was
// seen.
fn simpson_explains(gears: [Gear], failed: [Text]) -> Int? {
  var count = 0
  for gear in gears {
    is_lost = simpson_loses(gear.name, failed)
    is_lower = gear.mark == :lower_gear and gear.name is "2nd" | "3rd"
    coasts = simpson_brakes(gear.name, []) and not simpson_brakes(gear.name, failed)
    if gear.mark == :works and is_lost { return none }
    if is_lower and not simpson_pulls(gear.name, failed) { return none }
    if gear.braking == :brakes and coasts { return none }
    if gear.mark is :slips | :lower_gear and is_lost { count += 1 }
    if gear.braking == :freewheels and coasts { count += 1 }
  }

  count
}

test "road tests with lower gears and braking list the failures that were traced by hand" {
  set_time_limit(2m)
  var rng = random.new(u64(each(0..600)))
  var unit = examples.simpson()
  unit.gears.retain(gear => gear.name != "Neutral")
  for edit gear in unit.gears {
    (gear.mark, gear.braking) = (Mark.all[rng.below(6) % 4], BrakingMark.all[rng.below(4) % 3])
  }

  total = unit.gears.count(gear => gear.mark is :slips | :lower_gear)
    + unit.gears.count(gear => gear.braking == :freewheels and simpson_brakes(gear.name, []))
  names = unit.parts().map(part => unit.part_name(part))
  var singles = List<(List<Text>, Int)>(), doubles = List<(List<Text>, Int)>()
  for at, name in names {
    if simpson_explains(unit.gears, [name]) is some(count) and count > 0 {
      singles.push(([name], count))
    }

    for other in names[at + 1..] {
      if simpson_explains(unit.gears, [name, other]) == total {
        doubles.push(([name, other], total))
      }
    }
  }

  is_settled = total == 0 or singles.any(it => it.1 == total)
  found = suspects(unit)
  failures = found.filter(it => it.fault == :failed)
  expect failures
      .map(it => (it.parts.map(part => unit.part_name(part)), Int(it.explains.size)))
      .sorted()
    == (if is_settled { singles } else { singles + doubles }).sorted()
}

test "no wear is listed beside a Freewheels, or a Lower gear that counts as one" {
  var unit = road_tested(examples.simpson(), ["3rd"], ["2nd"])
  expect ranking(unit).has("Forward clutch (worn): 2nd")
  if each(true, false) {
    unit.gears[1].braking = :freewheels
  } else {
    unit.gears[1].mark = :lower_gear
  }

  expect suspects(unit).map(it => it.parts) == [[:link(2)]]
}

test "a Lower gear that counts as Slips can be put down to wear" {
  var unit = road_tested(examples.simpson(), ["1st", "3rd"], [])
  unit.gears[4].mark = :lower_gear
  expect ranking(unit) == ["Low-reverse band: Reverse", "Direct clutch (worn): Reverse"]
}

test "a part that only braking clears is worn only if every slipping gear needs it" {
  var unit = road_tested(examples.simpson(), ["1st"], ["2nd"])
  unit.gears[1].braking = :brakes
  expect ranking(unit) == ["Kickdown band (worn): 2nd"]
  unit.gears[4].mark = :slips
  expect ranking(unit) == ["Direct clutch: Reverse", "Low-reverse band: Reverse"]
}
