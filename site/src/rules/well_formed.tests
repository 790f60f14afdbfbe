import ./examples
import ./jobs

test "each starting point is well formed" {
  expect examples.all().all(is_well_formed) and is_well_formed(jobs.blank())
}

test "no name may be blank or padded" {
  var unit = examples.four_speed()
  name = each("", " ", "\u{a0}", " Low", "Low\n")
  match each(0..5) {
    0 => unit.name = name
    1 => unit.gearsets[1].name = name
    2 => unit.drums[1].name = name
    3 => unit.links[11].name = name
    else => unit.gears[5].name = name
  }

  expect not is_well_formed(unit)
}

test "no id, tick or shaft may be there twice" {
  var unit = examples.four_speed()
  sun_shell = copy unit.links[8]
  match each(0..7) {
    0 => unit.gearsets.push(unit.gearsets[0])
    1 => unit.drums.push(unit.drums[0])
    2 => unit.links.push(unit.links[0])
    3 => unit.gears.push(unit.gears[0])
    4 => unit.gears[0].applied.push(0)
    5 => unit.links.push(Link { ..sun_shell, id: 12 })
    else => unit.links.push(Link { ..sun_shell, id: 12, from: sun_shell.to, to: sun_shell.from })
  }

  expect not is_well_formed(unit)
}

test "a link's ends have to be drawn, and to suit its kind" {
  var unit = examples.four_speed()
  clutch = Link { id: 12, name: "Extra", kind: :clutch, from: :input, to: :output }
  unit.links.push(clutch)
  expect is_well_formed(unit)
  unit.links[12] = each(
    Link { ..clutch, to: :input },
    Link { ..clutch, to: :case },
    Link { ..clutch, to: :drum(2) },
    Link { ..clutch, from: :member(2, :sun) },
    Link { ..clutch, kind: :shaft, from: :case },
    Link { ..clutch, kind: :brake },
    Link { ..clutch, kind: :band },
  )
  expect not is_well_formed(unit)
}

test "a tick can't be for a shaft, or for a link that isn't there" {
  var unit = examples.four_speed()
  unit.gears[0].applied.push(each(8, 12))
  expect not is_well_formed(unit)
}

test "a direction can't be on a clutch, on a one-way that's ticked, or on a fifth one-way" {
  var unit = Transmission { name: "Rollers", gearsets: [], gears: [Gear { id: 0, name: "Low" }] }
  for id in 0..5 {
    unit.links.push(Link { id, name: "Roller", kind: :one_way, from: :input, to: :output })
    if id < 4 { unit.links[id].ahead = :to }
  }

  expect is_well_formed(unit)
  match each(0..3) {
    0 => unit.links[0].kind = :clutch
    1 => unit.gears[0].applied.push(0)
    else => unit.links[4].ahead = :from
  }

  expect not is_well_formed(unit)
}
