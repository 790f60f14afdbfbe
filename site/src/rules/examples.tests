import ./motion

fn ratios(unit: Transmission) -> Text {
  unit.gears
    .map(gear => {
      if motion.verdict(unit, gear, []) is :ratio(ratio) { ratio.to_fixed(3) } else { "none" }
    })
    .join(" ")
}

test "each example has the ratios that are listed here" {
  expect ratios(simpson()) == "2.452 1.452 1.000 2.452 −2.214 none"
  expect ratios(four_speed()) == "3.059 1.625 1.000 0.696 3.059 −2.294"
  expect ratios(lepelletier()) == "4.171 2.340 1.521 1.143 0.867 0.691 −3.403"
  expect ratios(eight_speed()) == "4.696 3.130 2.104 1.667 1.285 1.000 0.839 0.667 −3.297"
}

test "five of the largest reductions in a row are still exact" {
  var unit = Transmission { name: "Crawler", gearsets: [] }
  var driver = Point.input
  for _ in 0..5 {
    stage = gearset(edit unit, "Stage", 199, 200)
    link(edit unit, "Shaft", :shaft, driver, stage.sun)
    link(edit unit, "Brake", :brake, stage.ring, :case)
    driver = stage.carrier
  }

  link(edit unit, "Shaft", :shaft, driver, :output)
  gear(edit unit, "Low", ["Brake"])
  expect motion.verdict(unit, unit.gears[0], []) is :ratio(ratio)
    and (ratio.top, ratio.bottom) == (399.pow(5), 199.pow(5))
}
