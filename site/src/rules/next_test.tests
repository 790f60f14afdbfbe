import ./examples
import ./transmission { Mark, Part }

fn advice(unit: Transmission) -> Text? {
  choose(unit, report.of(unit)).map(it => "{it.sought.gear.name} {it.sought.sign.name}")
}

test "driving a gear wins a tie with a braking check, even one that's higher in the chart" {
  // Third, or braking in third or in manual first, would tell the direct clutch from the band.
  var unit = examples.simpson()
  unit.gears.swap(2, 3)
  (unit.gears[0].mark, unit.gears[4].mark) = (:works, :slips)
  expect advice(unit) == "3rd slips"
  unit.gears.remove(3)
  expect advice(unit) == "Manual 1st freewheels"
}

// How many of the best suspects a test might leave, by what their failures would do. It's none if
// the test couldn't rule any out.
fn most_left(best: [Suspect], shows: fn([Part]) -> Bool) -> Int? {
  count = best.count(it => shows(it.parts))
  if 0 < count < best.size { max(count, best.size - count) } else { none }
}

test "the test that's named leaves the fewest suspects, and is a drive if any leaves as few" {
  set_time_limit(2m)
  var unit = each(examples.simpson(), examples.four_speed())
  unit.gears[each(0..6)].mark = each(Mark.slips, :lower_gear)
  unit.gears[each(0..6)].mark = :works
  found = report.of(unit)
  best = found.suspects.filter(it => it.fault == :failed and it.explains == found.complaints)
  by_driving = unit.gears
    .filter(gear => gear.mark == :untested)
    .filter_map(gear => most_left(best, parts => diagnosis.needs(unit, gear, parts)))
  by_braking =
    unit.gears.filter_map(gear => most_left(best, parts => braking.is_lost(unit, gear, parts)))

  fewest = (by_driving + by_braking).min()
  next = choose(unit, found)
  expect next.map(it => max(it.if_found.size, it.if_not.size)) == fewest
  if next is some(it) {
    expect (it.sought.sign == :slips) == (by_driving.min() == fewest)
  }
}
