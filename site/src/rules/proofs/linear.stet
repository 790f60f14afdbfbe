// Why elimination loses no solution.
part of linear

// A weighted sum of equations. Unlike an Equation's factors, its weights have no limit.
pub spec data Mix { parts: [Weighted] }
pub spec data Weighted { weight: Int, equation: Equation }

spec fn weighted_total(parts: [Weighted], values: [Int]) -> Int {
  last = parts.last() else return 0
  weighted_total(parts[..parts.size - 1], values) + last.weight * total(last.equation, values)
}

pub spec fn mixed(mix: Mix, values: [Int]) -> Int { weighted_total(mix.parts, values) }

pub spec fn alone(equation: Equation) -> Mix {
  claim every values: Values { mixed(result, values) == total(equation, values) }
  claim every it: Wide { mixed(result, it.values) == total(equation, it.values) }

  Mix { parts: [Weighted { weight: 1, equation }] }
}

// Every linear fact about the whole basis is also true of `other`.
pub spec fn spans(basis: [Values], other: [Int]) -> Bool {
  every mix: Mix {
    if every solution in basis { mixed(mix, solution) == 0 } { mixed(mix, other) == 0 }
  }
}

// `corrected` is `values` with its error canceled by the pivot's, at any scale.
spec fn is_correction(
  corrected: Values,
  values: Values,
  pivot: Values,
  equation: Equation,
) -> Bool {
  every mix: Mix {
    (mixed(mix, corrected) == 0)
      == (total(equation, pivot) * mixed(mix, values)
        == total(equation, values) * mixed(mix, pivot))
  }
}

pub proof fn total_is_linear(terms: [Term], c: Int, z: [Int], a: Int, x: [Int], b: Int, y: [Int]) {
  require every at: Unknown { c * value(z, at) == a * value(x, at) - b * value(y, at) }
  claim c * total(terms, z) == a * total(terms, x) - b * total(terms, y)

  if terms.last() is some(last) { total_is_linear(terms[..terms.size - 1], c, z, a, x, b, y) }
}

proof fn parts_are_linear(parts: [Weighted], c: Int, z: [Int], a: Int, x: [Int], b: Int, y: [Int]) {
  require every at: Unknown { c * value(z, at) == a * value(x, at) - b * value(y, at) }
  claim c * weighted_total(parts, z) == a * weighted_total(parts, x) - b * weighted_total(parts, y)

  if parts.last() is some(last) {
    parts_are_linear(parts[..parts.size - 1], c, z, a, x, b, y)
    total_is_linear(last.equation, c, z, a, x, b, y)
  }
}

pub proof fn mixed_is_linear(mix: Mix, c: Int, z: [Int], a: Int, x: [Int], b: Int, y: [Int]) {
  require every at: Unknown { c * value(z, at) == a * value(x, at) - b * value(y, at) }
  claim c * mixed(mix, z) == a * mixed(mix, x) - b * mixed(mix, y)

  parts_are_linear(mix.parts, c, z, a, x, b, y)
}

spec fn is_units(basis: [Values]) -> Bool {
  basis.size == unknown_count and every row in 0..unknown_count {
    every at in 0..unknown_count {
      basis[row][at] == if at == row { 1 } else { 0 }
    }
  }
}

proof fn units_span(basis: [Values], other: [Int]) {
  require is_units(basis) and other.size == unknown_count
  claim spans(basis, other)

  prove every mix: Mix {
    if every solution in basis { mixed(mix, solution) == 0 } { mixed(mix, other) == 0 }
  } by {
    built_from_units(basis, mix, other, unknown_count)
  }
}

// By induction on how many of the values aren't yet zero.
proof fn built_from_units(basis: [Values], mix: Mix, other: [Int], count: Int) {
  require is_units(basis) and other.size == unknown_count and 0 <= count <= unknown_count
  require every solution in basis { mixed(mix, solution) == 0 }
  require every at in count..unknown_count { other[at] == 0 }
  claim mixed(mix, other) == 0

  if count == 0 {
    mixed_is_linear(mix, 1, other, 0, other, 0, other)
  } else {
    rest = other.with_item_at(count - 1, 0)
    built_from_units(basis, mix, rest, count - 1)
    mixed_is_linear(mix, 1, rest, 1, other, other[count - 1], basis[count - 1])
  }
}

proof fn corrections_are_solutions(
  basis: [Values],
  rest: [Values],
  next: [Values],
  pivot: Values,
  equation: Equation,
) {
  require next.size == rest.size
    and basis.has(pivot)
    and every solution in rest { basis.has(solution) }
  require every at in 0..rest.size { is_correction(next[at], rest[at], pivot, equation) }
  claim every solution in next { total(equation, solution) == 0 and spans(basis, solution) }
  claim every earlier: Equation {
    if every solution in basis { total(earlier, solution) == 0 } {
      every solution in next { total(earlier, solution) == 0 }
    }
  }

  prove every at in 0..next.size { mixed(alone(equation), next[at]) == 0 }

  prove every earlier: Equation {
    if every solution in basis { total(earlier, solution) == 0 } {
      every at in 0..next.size { total(earlier, next[at]) == 0 }
    }
  } by {
    prove every at in 0..next.size { mixed(alone(earlier), next[at]) == 0 }
  }
}

proof fn corrections_span(
  basis: [Values],
  rest: [Values],
  next: [Values],
  pivot: Values,
  equation: Equation,
  other: Wide,
) {
  require next.size == rest.size and total(equation, pivot) != 0
  require every solution in basis { solution == pivot or rest.has(solution) }
  require every at in 0..rest.size { is_correction(next[at], rest[at], pivot, equation) }
  require spans(basis, other.values) and total(equation, other.values) == 0
  claim spans(next, other.values)

  // A fact about the new basis, less a multiple of the equation, is a fact about the old one.
  prove every mix: Mix {
    if every solution in next { mixed(mix, solution) == 0 } { mixed(mix, other.values) == 0 }
  } by {
    earlier = adjusted(mix, total(equation, pivot), equation, mixed(mix, pivot))
    prove every at in 0..rest.size { mixed(earlier, rest[at]) == 0 }

    prove mixed(earlier, other.values) == 0
  }
}

spec fn scaled(parts: [Weighted], scale: Int) -> [Weighted] {
  claim every values: Values {
    weighted_total(result, values) == scale * weighted_total(parts, values)
  }

  claim every it: Wide {
    weighted_total(result, it.values) == scale * weighted_total(parts, it.values)
  }

  last = parts.last() else return []
  scaled(parts[..parts.size - 1], scale) + [Weighted { ..last, weight: scale * last.weight }]
}

pub spec fn adjusted(mix: Mix, scale: Int, equation: Equation, times: Int) -> Mix {
  claim every values: Values {
    mixed(result, values) == scale * mixed(mix, values) - times * total(equation, values)
  }

  claim every it: Wide {
    mixed(result, it.values) == scale * mixed(mix, it.values) - times * total(equation, it.values)
  }

  Mix { parts: scaled(mix.parts, scale) + [Weighted { weight: -times, equation }] }
}
