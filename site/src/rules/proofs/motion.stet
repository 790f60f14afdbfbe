// How ratios and shares stand for the speeds behind them.
part of motion

spec fn is_as_slow(speeds: Wide, ratio: Fraction) -> Bool {
  speed(speeds, :output).abs() * ratio.top.abs() == speed(speeds, :input) * ratio.bottom
}

spec fn is_no_slower(speeds: Wide, ratio: Fraction) -> Bool {
  speed(speeds, :output).abs() * ratio.top.abs() >= speed(speeds, :input) * ratio.bottom
}

proof fn is_slowest(unit: Transmission, gear: Gear, failed: [Part], ratio: Fraction) {
  require is_ratio(unit, gear, failed, ratio)
  claim ratio.top != 0
  claim any speeds: Wide {
    is_driven(unit, gear, failed, speeds) and is_as_slow(speeds, ratio)
  }

  claim every speeds: Wide {
    if is_driven(unit, gear, failed, speeds) { is_no_slower(speeds, ratio) }
  }
}

spec fn compares(a: Wide, x: Fraction, b: Wide, y: Fraction) -> Bool {
  is_lower = x.top.abs() * y.bottom > y.top.abs() * x.bottom
  (not (is_as_slow(a, x) and is_no_slower(b, y) and is_lower) or is_slower(a, b))
    and (not (is_no_slower(a, x) and is_as_slow(b, y) and is_slower(a, b)) or is_lower)
}

spec fn is_exact(unit: Transmission, gear: Gear, failed: [Part], found: Speed) -> Bool {
  share = found.share else return true
  (any speeds: Wide { is_running(unit, gear, failed, speeds) }) and every speeds: Wide {
    if is_running(unit, gear, failed, speeds) {
      speed(speeds, found.point) * share.bottom == speed(speeds, :input) * share.top
    }
  }
}

proof fn exact_speeds_are_right(
  unit: Transmission,
  gear: Gear,
  failed: [Part],
  link: Link,
  shown: [Speed],
) {
  require unit.links.has(link) and link.ahead is not none and not failed.has(:link(link.id))
  require every found in shown { is_exact(unit, gear, failed, found) }
  claim is_shown_right(link, shown)

  prove every speeds: Wide {
    if is_running(unit, gear, failed, speeds) { is_shown_right(link, shown) }
  } by {
    shown_in_order(link, shown, speeds)
  }
}

proof fn shown_in_order(link: Link, shown: [Speed], speeds: Wide) {
  require link.ahead is not none
    and keeps_direction(link, speeds)
    and speed(speeds, :input) > 0
    and speed(speeds, :case) == 0
  require every found in shown {
    if found.share is some(share) {
      speed(speeds, found.point) * share.bottom == speed(speeds, :input) * share.top
    }
  }

  claim is_shown_right(link, shown)

  (input, at_from, at_to) =
    (speed(speeds, :input), speed(speeds, link.from), speed(speeds, link.to))
  prove every from: Fraction {
    every to: Fraction {
      if is_shown(shown, link.from, from) and is_shown(shown, link.to, to) {
        (to.top * from.bottom > from.top * to.bottom) == (at_to > at_from)
          and (to.top * from.bottom < from.top * to.bottom) == (at_to < at_from)
      }
    }
  } by {
    prove at_from * from.bottom == input * from.top and at_to * to.bottom == input * to.top
  }
}

// Enough of the slowest motion keeps the input going forward, whether another is added or taken
// away.
proof fn nudged_either_way(
  unit: Transmission,
  gear: Gear,
  failed: [Part],
  ratio: Fraction,
  slowest: Wide,
  other: Wide,
) {
  require every link in unit.links { link.ahead is none }
  require is_ratio(unit, gear, failed, ratio) and is_possible(unit, gear, failed, other)
  require is_driven(unit, gear, failed, slowest) and is_at(slowest, ratio)
  claim is_at(other, ratio)

  times = speed(other, :input).abs() + 1
  nudged(unit, gear, failed, ratio, slowest, times, other, 1)
  nudged(unit, gear, failed, ratio, slowest, times, other, -1)
}

proof fn nudged(
  unit: Transmission,
  gear: Gear,
  failed: [Part],
  ratio: Fraction,
  slowest: Wide,
  times: Int,
  other: Wide,
  sign: Int,
) {
  require every link in unit.links { link.ahead is none }
  require is_ratio(unit, gear, failed, ratio) and is_possible(unit, gear, failed, other)
  require is_driven(unit, gear, failed, slowest) and is_at(slowest, ratio)
  require times > speed(other, :input).abs() and sign.abs() == 1
  claim sign * speed(other, :output) * ratio.top >= sign * speed(other, :input) * ratio.bottom

  sum = cone.sum_of(times, slowest.values, sign, other.values)
  prove every point: Point {
    speed(sum, point) == times * speed(slowest, point) + sign * speed(other, point)
  }

  prove every gearset in unit.gearsets {
    if meshes(gearset, slowest) and meshes(gearset, other) { meshes(gearset, sum) }
  }

  prove is_driven(unit, gear, failed, sum)
}
