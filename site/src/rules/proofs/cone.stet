// Why a cone's edges stand for all of its solutions.
part of cone

// Every linear limit that all the edges respect, `other` respects too.
spec fn surround(edges: [Values], other: [Int]) -> Bool {
  every mix: Mix {
    if every edge in edges { mixed(mix, edge) >= 0 } { mixed(mix, other) >= 0 }
  }
}

spec fn is_outline(edges: [Values], system: System) -> Bool {
  (every edge in edges { system.allows(edge) }) and every it: Wide {
    if system.allows(it.values) { surround(edges, it.values) }
  }
}

spec fn is_no_nearer(edge: Values, best: Values, unknown: Unknown, drive: Unknown) -> Bool {
  (best[unknown] <= 0 or edge[unknown] * best[drive] >= best[unknown] * edge[drive])
    and (best[unknown] >= 0 or edge[unknown] * best[drive] <= best[unknown] * edge[drive])
}

pub spec fn sum_of(a: Int, x: [Int], b: Int, y: [Int]) -> Wide {
  claim every at: Unknown {
    value(result.values, at) == a * value(x, at) + b * value(y, at)
  }

  Wide {
    values: range_list(0, unknown_count).map(at => a * (x.get(at) else 0) + b * (y.get(at) else 0)),
  }
}

proof fn sums_add_up(a: Int, x: [Int], b: Int, y: [Int]) {
  spec sum = sum_of(a, x, b, y).values
  claim every mix: Mix { mixed(mix, sum) == a * mixed(mix, x) + b * mixed(mix, y) } by {
    linear.mixed_is_linear(mix, 1, sum, a, x, -b, y)
  }

  claim every terms: Equation {
    total(terms, sum) == a * total(terms, x) + b * total(terms, y)
  } by {
    linear.total_is_linear(terms, 1, sum, a, x, -b, y)
  }
}

proof fn sums_are_allowed(system: System, a: Int, x: Values, b: Int, y: Values) {
  require system.allows(x) and system.allows(y) and a >= 0 and b >= 0
  claim system.allows(sum_of(a, x, b, y).values)

  sums_add_up(a, x, b, y)
}

// The limit that `a` of one unknown and `b` of another never add up to less than zero.
proof fn carries_inside(edges: [Values], system: System, a: Int, x: Unknown, b: Int, y: Unknown) {
  require is_outline(edges, system)
  require every edge in edges { a * edge[x] + b * edge[y] >= 0 }
  claim every it: Wide {
    if system.allows(it.values) { a * it.values[x] + b * it.values[y] >= 0 }
  } by {
    mix = Mix {
      parts: [
        linear.Weighted { weight: a, equation: [Term { factor: 1, unknown: x }] },
        linear.Weighted { weight: b, equation: [Term { factor: 1, unknown: y }] },
      ],
    }

    prove every edge in edges { mixed(mix, edge) == a * edge[x] + b * edge[y] }
  }
}

proof fn never_driven(edges: [Values], system: System) {
  require is_outline(edges, system) and every edge in edges { edge[system.drive] <= 0 }
  claim every it: Wide { not system.drives(it.values) }

  carries_inside(edges, system, -1, system.drive, 0, system.drive)
}

// Enough of the drive outweighs the unknown on any edge that's driven.
proof fn never_rises(edges: [Values], system: System, unknown: Unknown) {
  require is_outline(edges, system)
  require every edge in edges { edge[system.drive] != 0 or edge[unknown] <= 0 }
  require every edge in edges { edge[unknown] <= Int.max_value() }
  claim every it: Wide {
    if system.allows(it.values) and it.values[system.drive] == 0 { it.values[unknown] <= 0 }
  }

  carries_inside(edges, system, Int.max_value(), system.drive, -1, unknown)
}

// Between solutions on opposite sides of zero is one that's right on it.
proof fn passes_zero(system: System, x: Values, y: Values, unknown: Unknown) {
  require system.drives(x) and system.allows(y)
  require y[unknown] < 0 < x[unknown] or x[unknown] < 0 < y[unknown]
  claim any it: Wide { system.drives(it.values) and it.values[unknown] == 0 }

  sums_are_allowed(system, y[unknown].abs(), x, x[unknown].abs(), y)
}

proof fn nearest_is_floor(
  edges: [Values],
  system: System,
  best: Values,
  unknown: Unknown,
  share: Fraction,
) {
  require is_outline(edges, system) and best[system.drive] > 0
  require is_share(best[unknown], best[system.drive], share)
  require every edge in edges { is_no_nearer(edge, best, unknown, system.drive) }
  claim is_floor(system, unknown, share)

  if share.top > 0 {
    carries_inside(edges, system, share.bottom, unknown, -share.top, system.drive)
  }

  if share.top < 0 {
    carries_inside(edges, system, -share.bottom, unknown, share.top, system.drive)
  }
}

proof fn two_shares(system: System, sample: Values, edge: Values, unknown: Unknown) {
  require system.drives(sample) and system.allows(edge)
  require edge[unknown] * sample[system.drive] != sample[unknown] * edge[system.drive]
  claim is_unsettled(system, unknown)

  sums_are_allowed(system, 1, sample, 1, edge)
}

proof fn one_share(edges: [Values], system: System, unknown: Unknown, share: Fraction) {
  spec drive = system.drive

  require is_outline(edges, system)
  require every edge in edges { is_share(edge[unknown], edge[drive], share) }

  claim every it: Wide {
    if system.allows(it.values) { is_share(it.values[unknown], it.values[drive], share) }
  }

  claim not is_unsettled(system, unknown)

  carries_inside(edges, system, share.bottom, unknown, -share.top, drive)
  carries_inside(edges, system, -share.bottom, unknown, share.top, drive)
}

proof fn breaks_while_driven(system: System, sample: Values, edge: Values, equation: Equation) {
  require system.drives(sample) and system.allows(edge) and total(equation, edge) != 0
  claim any it: Wide { system.drives(it.values) and total(equation, it.values) != 0 }

  sums_add_up(1, sample, 1, edge)
  prove system.drives(Wide { values: sample }.values)
  prove system.drives(sum_of(1, sample, 1, edge).values)
}

proof fn holds_inside(edges: [Values], system: System, equation: Equation) {
  require is_outline(edges, system) and every edge in edges { total(equation, edge) == 0 }
  claim every it: Wide {
    if system.allows(it.values) { total(equation, it.values) == 0 }
  } by {
    flipped = linear.adjusted(alone(equation), 0, equation, 1)
    prove every edge in edges {
      mixed(alone(equation), edge) == 0 and mixed(flipped, edge) == 0
    }

    prove mixed(alone(equation), it.values) >= 0 and mixed(flipped, it.values) >= 0
  }
}

// A number that no edge is further below zero than.
spec fn deficit(mix: Mix, edges: [Values]) -> Int {
  claim result >= 0 and every edge in edges { mixed(mix, edge) + result >= 0 }

  last = edges.last() else return 0
  max(deficit(mix, edges[..edges.size - 1]), -mixed(mix, last))
}

// The solutions that lie on a limit of the whole cone are surrounded by the edges that do.
proof fn face_is_outlined(edges: [Values], system: System, limit: Equation, face: [Values]) {
  require is_outline(edges, system)
  require every edge in edges {
    total(limit, edge) > 0 or (total(limit, edge) == 0 and face.has(edge))
  }

  claim every it: Wide {
    if system.allows(it.values) and total(limit, it.values) == 0 { surround(face, it.values) }
  } by {
    prove every mix: Mix {
      if every edge in face { mixed(mix, edge) >= 0 } { mixed(mix, it.values) >= 0 }
    } by {
      lifted = linear.adjusted(mix, 1, limit, -deficit(mix, edges))
      prove every edge in edges { mixed(lifted, edge) >= 0 }
    }
  }
}

spec fn cover(edges: [Values], basis: [Values], limits: [Equation]) -> Bool {
  every it: Wide {
    if spans(basis, it.values) and respects(it.values, limits) { surround(edges, it.values) }
  }
}

// If a solution broke a limit that the edges respect, so would an edge that was cut off. Between
// the two is a point on the cut, which would break it too.
proof fn cut_is_surrounded(
  basis: [Values],
  on_limit: [Values],
  rest: [Equation],
  limit: Equation,
  unlimited: [Values],
  found: [Values],
) {
  require cover(unlimited, basis, rest) and cover(found, on_limit, rest)
  require every it: Wide {
    if spans(basis, it.values) and total(limit, it.values) == 0 { spans(on_limit, it.values) }
  }

  require every edge in unlimited {
    spans(basis, edge) and respects(edge, rest) and (total(limit, edge) < 0 or found.has(edge))
  }

  claim every it: Wide {
    if spans(basis, it.values) and respects(it.values, rest) and total(limit, it.values) >= 0 {
      surround(found, it.values)
    }
  } by {
    prove every mix: Mix {
      if every edge in found { mixed(mix, edge) >= 0 } { mixed(mix, it.values) >= 0 }
    } by {
      if unlimited.first_where(edge => mixed(mix, edge) < 0) is some(edge) {
        (a, b) = (-total(limit, edge), total(limit, it.values))
        cut = sum_of(a, it.values, b, edge)
        sums_add_up(a, it.values, b, edge)
        prove spans(basis, cut.values)
          and respects(cut.values, rest)
          and total(limit, cut.values) == 0
        prove surround(found, cut.values)
        prove a * mixed(mix, it.values) + b * mixed(mix, edge) >= 0
      }
    }
  }
}
