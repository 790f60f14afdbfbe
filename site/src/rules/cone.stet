// Solves linear equations together with a few limits, each of which says that a sum of terms is
// never below zero. The solutions form a cone, and all that's asked of it is read from its edges.
import ./fraction { Fraction }
import ./linear {
  Equation, Mix, Term, Unknown, Values, Wide, alone, mixed, satisfies, spans, total, unknown_count,
  value,
}
import ./proportion

part proofs/cone

// `drive` is the unknown that the others are measured against. It's never below zero either.
pub data System { equations: List<Equation>, limits: List<Equation>, drive: Unknown }

pub spec fn respects(values: [Int], limits: [Equation]) -> Bool {
  every limit in limits { total(limit, values) >= 0 }
}

pub spec fn System.allows(self, values: [Int]) -> Bool {
  satisfies(values, @equations) and respects(values, @limits) and value(values, @drive) >= 0
}

pub spec fn System.drives(self, values: [Int]) -> Bool {
  @allows(values) and value(values, @drive) > 0
}

// Whether `part` is exactly this share of `whole`.
pub spec fn is_share(part: Int, whole: Int, share: Fraction) -> Bool {
  part * share.bottom == whole * share.top
}

// Whether `part` is this share of `whole`, or further from zero on the same side.
pub spec fn reaches(part: Int, whole: Int, share: Fraction) -> Bool {
  (share.top <= 0 or part * share.bottom >= whole * share.top)
    and (share.top >= 0 or part * share.bottom <= whole * share.top)
}

pub type Cone { pub readonly system: System, edges: List<Values> }
  claim is_outline(@edges, @system)

pub fn Cone.new(take system: System) -> Cone {
  claim result.system == old system

  limits = system.limits + [only(system.drive)]
  basis = linear.solve(system.equations)
  edges = edges_within(basis, limits)
  prove every edge in edges {
    every equation in system.equations { total(equation, edge) == 0 }
  } by {
    linear.holds_throughout(basis, edge, equation)
  }

  Cone { system, edges }
}

// The smallest share of the drive that the unknown can have, either side of zero.
pub fn Cone.least(self, unknown: Unknown) -> Fraction? {
  claim (result is none) == every it: Wide { not @system.drives(it.values) }
  claim if result is some(share) {
    any it: Wide {
      @system.drives(it.values) and is_share(it.values[unknown], it.values[@system.drive], share)
    }
  }

  claim if result is some(share) { is_floor(@system, unknown, share) }

  drive = @system.drive
  var best = try @driven_edge()
  for done, edge in @edges {
    invariant @system.drives(best)
      and every earlier in @edges[..done] { is_no_nearer(earlier, best, unknown, drive) }

    if edge[unknown] < 0 < best[unknown] or best[unknown] < 0 < edge[unknown] {
      proof passes_zero(@system, best, edge, unknown)
      return Fraction(0, 1)
    }

    if edge[drive] > 0
        and i128(edge[unknown].abs()) * best[drive] < i128(best[unknown].abs()) * edge[drive] {
      best = edge
    }
  }

  share = Fraction(best[unknown], best[drive])
  proof nearest_is_floor(@edges, @system, best, unknown, share)
  share
}

pub spec fn is_floor(system: System, unknown: Unknown, share: Fraction) -> Bool {
  every it: Wide {
    if system.allows(it.values) { reaches(it.values[unknown], it.values[system.drive], share) }
  }
}

// Just the solutions in which the unknown has its least share.
pub fn Cone.at_floor(self, unknown: Unknown, share: Fraction) -> Cone {
  proved require share.top != 0 and is_floor(@system, unknown, share)
  claim result.system.drive == @system.drive
  claim every it: Wide {
    result.system.allows(it.values)
      == (@system.allows(it.values)
        and is_share(it.values[unknown], it.values[@system.drive], share))
  }

  drive = @system.drive
  sign = if share.top > 0 { 1 } else { -1 }
  excess: Equation = [
    Term { factor: sign * share.bottom, unknown },
    Term { factor: -sign * share.top, unknown: drive },
  ]
  edges = @edges.filter(it => i128(it[unknown]) * share.bottom == i128(it[drive]) * share.top)
  proof face_is_outlined(@edges, @system, excess, edges)
  Cone { system: System { ..@system, equations: @system.equations + [excess] }, edges }
}

// The unknown's share of the drive, if that's the same in every solution.
pub fn Cone.share(self, unknown: Unknown) -> Fraction? {
  claim if result is some(share) {
    every it: Wide {
      if @system.allows(it.values) {
        is_share(it.values[unknown], it.values[@system.drive], share)
      }
    }
  }

  claim (result is none)
    == (is_unsettled(@system, unknown) or every it: Wide { not @system.drives(it.values) })

  drive = @system.drive
  sample = try @driven_edge()
  share = proportion.of(@edges, unknown, drive) else {
    prove every edge in @edges {
      if edge[unknown] * sample[drive] != sample[unknown] * edge[drive] {
        is_unsettled(@system, unknown)
      }
    } by {
      two_shares(@system, sample, edge, unknown)
    }

    return none
  }

  proof one_share(@edges, @system, unknown, share)
  share
}

pub spec fn is_unsettled(system: System, unknown: Unknown) -> Bool {
  any a: Wide {
    any b: Wide {
      system.drives(a.values)
        and system.drives(b.values)
        and a.values[unknown] * b.values[system.drive] != b.values[unknown] * a.values[system.drive]
    }
  }
}

// Whether the equation holds wherever the drive is above zero.
pub fn Cone.keeps(self, equation: Equation) -> Bool {
  claim result == every it: Wide {
    if @system.drives(it.values) { total(equation, it.values) == 0 }
  }

  sample = @driven_edge() else return true
  if @edges.first_where(it => linear.error(equation, it) != 0) is some(edge) {
    proof breaks_while_driven(@system, sample, edge, equation)
    return false
  }

  proof holds_inside(@edges, @system, equation)
  true
}

// Whether the unknown can be above zero while the drive is zero.
pub fn Cone.rises_undriven(self, unknown: Unknown) -> Bool {
  claim result == any it: Wide {
    @system.allows(it.values) and it.values[@system.drive] == 0 and it.values[unknown] > 0
  }

  if @edges.first_where(it => it[@system.drive] == 0 and it[unknown] > 0) is some(edge) {
    prove @system.allows(Wide { values: edge }.values)
    return true
  }

  proof never_rises(@edges, @system, unknown)
  false
}

fn Cone.driven_edge(self) -> Values? {
  claim if result is some(edge) {
    @system.drives(edge) and any it: Wide { it.values == edge }
  } else {
    every it: Wide { not @system.drives(it.values) }
  }

  found = @edges.first_where(it => it[@system.drive] > 0)
  proof if found is none { never_driven(@edges, @system) }
  found
}

// The equation, or the limit, whose one term is this unknown.
pub fn only(unknown: Unknown) -> Equation {
  claim every it: Wide { total(result, it.values) == it.values[unknown] }

  [Term { factor: 1, unknown }]
}

// An edge either keeps within a limit by itself, or lies right on it. So each comes from some set
// of equations, and its numbers are no larger than theirs. The work can double with each limit.
fn edges_within(basis: [Values], limits: [Equation]) -> List<Values> {
  claim every edge in result { spans(basis, edge) and respects(edge, limits) }
  claim every it: Wide {
    if spans(basis, it.values) and respects(it.values, limits) { surround(result, it.values) }
  }

  limit = limits.last() else return both_ways(basis)
  rest = limits[..limits.size - 1]
  unlimited = edges_within(basis, rest)
  if unlimited.all(edge => linear.error(limit, edge) >= 0) { return unlimited }
  on_limit = linear.constrain(copy basis, limit)
  cut = edges_within(on_limit, rest)
  prove every edge in cut { total(limit, edge) == 0 } by {
    linear.holds_throughout(on_limit, edge, limit)
  }

  prove every edge in cut { spans(basis, edge) and respects(edge, limits) }
  found = unlimited.filter(edge => linear.error(limit, edge) >= 0) + cut
  proof cut_is_surrounded(basis, on_limit, rest, limit, unlimited, found)
  found
}

fn both_ways(basis: [Values]) -> List<Values> {
  claim every edge in result { spans(basis, edge) }
  claim every it: Wide {
    if spans(basis, it.values) { surround(result, it.values) }
  }

  opposites = basis.map(solution => opposite(solution))
  basis + opposites
}

pub fn opposite(values: Values) -> Values {
  claim every mix: Mix { mixed(mix, result) == -mixed(mix, values) }

  var flipped = [0; unknown_count]
  for at in 0..unknown_count { flipped[at] = -values[at] }

  prove every mix: Mix { mixed(mix, flipped) == -mixed(mix, values) } by {
    linear.mixed_is_linear(mix, 1, flipped, 0, values, 1, values)
  }

  flipped
}
