import ./drawings { bridged }

test "a needed clutch that a one-way could load further is judged by the least that it has to hold" {
  unit = bridged(:to)
  expect least_load_by_gear(unit, [unit.gears[2]], :link(0)) == [Fraction(31, 45)]
}
