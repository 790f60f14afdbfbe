import ./examples

fn link_loads(gear: Int, failed: [Part]) -> List<Text> {
  unit = examples.simpson()
  loads(unit, unit.gears[gear], failed).filter(load => load.part is :link(_)).map(load => {
    "{unit.part_name(load.part)} {load.share.map(it => "{it}") else "shared"}"
  })
}

test "in first, the case takes the difference between the output's torque and the input's" {
  expect link_loads(0, []) == [
    "Forward clutch 1",
    "Low roller −45/31",
    "Sun shaft −14/31",
    "Front carrier spline 45/31",
    "Rear ring spline 1",
  ]
}

test "in third, two clutches divide the torque by the teeth, and the rear gearset idles" {
  expect link_loads(2, [])
    == ["Forward clutch 31/45", "Direct clutch 14/45", "Front carrier spline 1"]
}

test "a band and a roller on one drum share the load, until one fails" {
  expect link_loads(3, [])[1..3] == ["Low-reverse band shared", "Low roller shared"]
  expect link_loads(3, [:link(4)])[1..3] == ["Low-reverse band −45/31", "Sun shaft −14/31"]
}

test "nothing is loaded in neutral" { expect link_loads(5, []).is_empty() }
