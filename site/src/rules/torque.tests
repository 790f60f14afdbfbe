import ./drawings { bridged }
import ./editing
import ./examples
import ./transmission { End, Point }

fn link_loads(gear: Int, failed: [Part]) -> List<Text> {
  unit = examples.simpson()
  loads(unit, unit.gears[gear], failed).filter(load => load.part is :link(_)).map(load => {
    "{unit.part_name(load.part)} {load.share.map(it => "{it}") else "shared"}"
  })
}

test "in first, the case takes the difference between the output's torque and the input's" {
  expect link_loads(0, []) == [
    "Forward clutch 1",
    "Low roller −45/31",
    "Sun shaft −14/31",
    "Front carrier spline 45/31",
    "Rear ring spline 1",
  ]
}

test "in third, two clutches divide the torque by the teeth, and the rear gearset idles" {
  expect link_loads(2, [])
    == ["Forward clutch 31/45", "Direct clutch 14/45", "Front carrier spline 1"]
}

test "a band and a roller on one drum share the load, until one fails" {
  expect link_loads(3, [])[1..3] == ["Low-reverse band shared", "Low roller shared"]
  expect link_loads(3, [:link(4)])[1..3] == ["Low-reverse band −45/31", "Sun shaft −14/31"]
}

test "nothing is loaded in neutral" { expect link_loads(5, []).is_empty() }

test "in reverse the roller stands still, but the load is the way that it can't hold" {
  expect link_loads(4, [])[..3] == ["Direct clutch 1", "Low-reverse band 45/14", "Sun shaft 1"]
}

test "when the band fails in second, the roller takes up the load" {
  expect not link_loads(1, []).any(it => it.starts_with("Low roller"))
  expect link_loads(1, [:link(2)]) == link_loads(0, [])
}

test "a one-way between two driven members could share the load, whichever way it faces" {
  ahead = each(End.from, :to)
  unit = bridged(ahead)
  bridge = loads(unit, unit.gears[2], []).first_where(it => it.part == :link(8))
  expect bridge is some(load) and load.share is none and (load.sample > 0.0) == (ahead == :to)
}

test "a mesh of clutches that leads nowhere is idle, and isn't searched loop by loop" {
  var unit = examples.simpson()
  unit.links.retain(link => link.id == 0)
  unit.links[0].to = :output
  for _ in 0..6 { unit = editing.changed(unit, :add_drum) }
  points = [Point.input] + unit.drums.map(drum => Point.drum(drum.id))
  for at, from in points {
    for to in points[at + 1..] { unit = editing.changed(unit, :add_link(:clutch, from, to)) }
  }

  gear = Gear { id: 0, name: "All", applied: unit.links.map(link => link.id) }
  expect unit.links.size == 22 and loads(unit, gear, []).map(it => it.part) == [:link(0)]
}
