// Reads from a system's solutions how one unknown depends on another.
import ./fraction { Fraction }
import ./linear { Term, Unknown, Values, spans, total }

pub spec fn is_in_proportion(
  values: Values,
  part: Unknown,
  whole: Unknown,
  share: Fraction,
) -> Bool {
  values[part] * share.bottom == values[whole] * share.top
}

// What `part` is as a fraction of `whole`, if that's the same in every solution.
pub fn of(basis: [Values], part: Unknown, whole: Unknown) -> Fraction? {
  claim if result is not none {
    any solution in basis { solution[whole] != 0 }
  }

  claim if result is some(share) {
    every other: Values {
      if spans(basis, other) { is_in_proportion(other, part, whole, share) }
    }
  }

  claim if result is some(share) {
    every solution in basis { is_in_proportion(solution, part, whole, share) }
  }

  claim if result is none and any solution in basis { solution[whole] != 0 } {
    any a in basis {
      any b in basis { a[part] * b[whole] != b[part] * a[whole] }
    }
  }

  sample = try basis.first_where(solution => solution[whole] != 0)
  for solution in basis {
    if i128(solution[part]) * sample[whole] != i128(sample[part]) * solution[whole] { return none }
  }

  share = Fraction(sample[part], sample[whole])
  prove every other: Values {
    if spans(basis, other) { is_in_proportion(other, part, whole, share) }
  } by {
    stays_in_proportion(basis, other, part, sample[whole], whole, sample[part])
  }

  share
}

proof fn stays_in_proportion(
  basis: [Values],
  other: Values,
  x: Unknown,
  a: Int,
  y: Unknown,
  b: Int,
) {
  require spans(basis, other) and a.abs() <= Int.max_value() and b.abs() <= Int.max_value()
  require every solution in basis { a * solution[x] == b * solution[y] }
  claim a * other[x] == b * other[y]

  equation = [Term { factor: a, unknown: x }, Term { factor: -b, unknown: y }]
  linear.holds_throughout(basis, other, equation)
}

test "a proportion is found only where the equations settle it" {
  basis = linear.solve([
    [Term { factor: 4, unknown: 0 }, Term { factor: 6, unknown: 1 }],
    [Term { factor: 1, unknown: 3 }],
  ])
  expect of(basis, 1, 0) == Fraction(-2, 3)
  expect of(basis, 2, 0) is none
  expect of(basis, 3, 0) == Fraction(0, 1)
  expect of(basis, 0, 3) is none
}
