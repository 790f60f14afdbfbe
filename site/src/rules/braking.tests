import ./drawings { undirected, with_one_ways }
import ./examples

fn braking_gears(unit: Transmission) -> List<Text> {
  unit.gears.filter(gear => is_present(unit, gear)).map(gear => gear.name)
}

test "a forward gear brakes unless it drives through a one-way alone" {
  expect braking_gears(examples.simpson()) == ["2nd", "3rd", "Manual 1st"]
  expect braking_gears(examples.four_speed()) == ["4th", "Manual 1st"]
  expect braking_gears(examples.lepelletier()) == ["1st", "2nd", "3rd", "4th", "5th", "6th"]
}

test "no gear is said to brake while any one-way has no direction" {
  expect braking_gears(undirected(examples.simpson())).is_empty()
  var unit = examples.four_speed()
  unit.links[1].ahead = none
  expect braking_gears(unit).is_empty()
}

test "a failure can take a gear's pull, and leave its braking" {
  // A roller that's in backward holds manual first's drum on the overrun.
  var unit = examples.simpson()
  unit.links[4].ahead = :to
  (manual_first, band) = (unit.gears[3], Part.link(3))
  expect motion.verdict(unit, manual_first, [band]) == :output_free
  expect is_present(unit, manual_first) and not is_lost(unit, manual_first, [band])
}

// On the overrun, the output drives. So swap the ends, and ask whether the input can stay still.
test "a gear brakes exactly when its output would drive its input" {
  unit = with_one_ways(u64(each(0..150)))
  if not is_known(unit) { return }
  var swapped = copy unit
  for edit link in swapped.links { (link.from, link.to) = (swap(link.from), swap(link.to)) }
  for gear in unit.gears {
    is_forward = motion.verdict(unit, gear, []) is :ratio(ratio) and ratio.top > 0
    expect is_present(unit, gear) == (is_forward and motion.verdict(swapped, gear, []) is :ratio(_))
  }
}

table swap(point: transmission.Point) -> transmission.Point {
  :input  => :output
  :output => :input
  _       => point
}
