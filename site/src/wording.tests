import ./rules/examples

const kickdown_band = Part.link(2)
const coasts = ", and lose its engine braking."

test "a drop is named for the first gear in the chart that has its ratio, if any has" {
  var unit = examples.simpson()
  expect consequences(unit, [kickdown_band]) == "2nd would drop to 76/31, which is 1st{coasts}"
  unit.gears.remove(0)
  expect consequences(unit, [kickdown_band])
    == "2nd would drop to 76/31, which is Manual 1st{coasts}"
  unit.gears.remove(2)
  expect consequences(unit, [kickdown_band]) == "2nd would drop to 76/31{coasts}"
}
