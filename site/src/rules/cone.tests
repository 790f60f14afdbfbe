import random

fn sum(factors: [Int]) -> Equation {
  List.filled_by(factors.size, unknown => Term { factor: factors[unknown], unknown })
}

// Unknown 0 is the drive.
fn within(limits: [Equation]) -> Cone { Cone(System { equations: [], limits, drive: 0 }) }

test "the least share is the one nearest zero, on either side" {
  expect within([sum([-2, 3]), sum([-1, 2])]).least(1) == Fraction(2, 3)
  expect within([sum([-2, -3]), sum([5, 1])]).least(1) == Fraction(-2, 3)
  expect within([sum([1, 1])]).least(1) == Fraction(0, 1)
}

test "limits that disagree leave nothing driven" {
  stuck = within([sum([-2, 1]), sum([1, -1])])
  expect stuck.least(1) is none and stuck.share(1) is none
}

test "two opposite limits settle a share, as an equation would" {
  pinned = within([sum([-1, 2]), sum([1, -2])])
  expect pinned.share(1) == Fraction(1, 2) and pinned.share(2) is none
  expect pinned.keeps(sum([-1, 2])) and not pinned.rises_undriven(1)
}

test "at its floor, an unknown settles the ones that hold it up" {
  // 0 ≤ 1 ≤ 2, and 0 ≤ 3.
  chain = within([sum([-1, 1]), sum([0, -1, 1]), sum([-1, 0, 0, 1])])
  expect chain.share(1) is none and chain.rises_undriven(2)
  floor = chain.at_floor(2, Fraction(1, 1))
  expect floor.share(1) == Fraction(1, 1) and floor.share(3) is none
  expect floor.keeps(sum([-1, 1])) and not floor.keeps(sum([-1, 0, 0, 1]))
}

test "the least share is the one that a search of a fine grid finds" {
  var rng = random.new(u64(each(0..200)))
  rows = List.filled_by(4, _ => List.filled_by(3, _ => rng.below(3) - 1))

  // With such small factors, every corner is at a whole number of halves.
  var nearest: Int? = none
  for x in -8..=8 {
    for y in -8..=8 {
      if rows.all(row => 2 * row[0] + x * row[1] + y * row[2] >= 0)
          and x.abs() < (nearest?.abs() else 9) {
        nearest = x
      }
    }
  }

  expect within(rows.map(row => sum(row))).least(1) == nearest.map(x => Fraction(x, 2))
}
