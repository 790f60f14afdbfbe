// Solves linear equations exactly, in whole numbers. Each equation says that a sum of terms is
// zero, so any multiple of a solution is another, and no fractions are needed along the way.
part proofs/linear

pub const unknown_count = 32

pub type Unknown = Int where 0 <= it < unknown_count
pub data Term { factor: Int, unknown: Unknown }
pub type Equation = List<Term>

// A value for each unknown.
pub type Values = [Int; unknown_count]

// Values with no limit on their size, so that any two can be added up.
pub spec data Wide { values: [Int] } where values.size == unknown_count

pub spec fn value(values: [Int], unknown: Unknown) -> Int { values.get(unknown) else 0 }

pub spec fn total(terms: [Term], values: [Int]) -> Int {
  last = terms.last() else return 0
  total(terms[..terms.size - 1], values) + last.factor * value(values, last.unknown)
}

pub spec fn satisfies(values: [Int], equations: [Equation]) -> Bool {
  every equation in equations { total(equation, values) == 0 }
}

// Returns solutions that stand for all the others: whatever equation is true of these is true of
// every solution.
pub fn solve(equations: [Equation]) -> List<Values> {
  claim every solution in result { satisfies(solution, equations) }
  claim every other: Wide {
    if satisfies(other.values, equations) { spans(result, other.values) }
  }

  var basis = List.filled_by(unknown_count, unknown => only(unknown))
  prove every other: Wide { spans(basis, other.values) } by { units_span(basis, other.values) }
  for done, equation in equations {
    // The basis satisfies the equations so far.
    invariant every solution in basis { satisfies(solution, equations[..done]) }

    // No solution of them all has been lost.
    invariant every other: Wide {
      if satisfies(other.values, equations) { spans(basis, other.values) }
    }

    basis = constrain(basis, equation)
  }

  basis
}

// What `spans` means to a caller.
pub proof fn holds_throughout(basis: [Values], other: [Int], equation: Equation) {
  require spans(basis, other)
  require every solution in basis { total(equation, solution) == 0 }
  claim total(equation, other) == 0

  prove every solution in basis { mixed(alone(equation), solution) == 0 }
}

fn only(unknown: Unknown) -> Values {
  claim every at in 0..unknown_count {
    result[at] == if at == unknown { 1 } else { 0 }
  }

  var values = [0; unknown_count]
  values[unknown] = 1
  values
}

// How far the values are from satisfying the equation.
pub fn error(equation: [Term], values: Values) -> Int {
  claim result == total(equation, values)

  var sum = 0
  for term in equation { sum += term.factor * values[term.unknown] }

  sum
}

// One step of Gaussian elimination. A solution that breaks the new equation is used up in
// correcting the others.
pub fn constrain(take basis: List<Values>, equation: Equation) -> List<Values> {
  spec before = old basis
  claim every solution in result { total(equation, solution) == 0 and spans(before, solution) }
  claim every earlier: Equation {
    if every solution in before { total(earlier, solution) == 0 } {
      every solution in result { total(earlier, solution) == 0 }
    }
  }

  claim every other: Wide {
    if spans(before, other.values) and total(equation, other.values) == 0 {
      spans(result, other.values)
    }
  }

  used = basis.find_where(solution => error(equation, solution) != 0) else return basis
  pivot = basis.remove(used)
  spec rest = basis
  for at in 0..basis.size {
    invariant basis.size == rest.size and basis[at..] == rest[at..]

    // Each solution so far has had its error canceled.
    invariant every done in 0..at { is_correction(basis[done], rest[done], pivot, equation) }

    if error(equation, basis[at]) != 0 { basis[at] = correct(basis[at], pivot, equation) }
  }

  proof corrections_are_solutions(before, rest, basis, pivot, equation)
  prove every other: Wide {
    if spans(before, other.values) and total(equation, other.values) == 0 {
      spans(basis, other.values)
    }
  } by {
    corrections_span(before, rest, basis, pivot, equation, other)
  }

  basis
}

// Mixes just enough of the pivot into the values to make them satisfy the equation.
fn correct(values: Values, pivot: Values, equation: Equation) -> Values {
  proved require total(equation, pivot) != 0
  claim is_correction(result, values, pivot, equation)

  removed = error(equation, values)
  kept = error(equation, pivot)
  wide = List.filled_by(unknown_count, at => i128(kept) * values[at] - i128(removed) * pivot[at])

  // Without this division, the numbers would double in length at each step.
  divisor = common_divisor(wide)
  var corrected = [0; unknown_count]
  for at in 0..unknown_count { corrected[at] = Int(wide[at] / divisor) }

  prove every mix: Mix {
    divisor * mixed(mix, corrected) == kept * mixed(mix, values) - removed * mixed(mix, pivot)
  } by {
    mixed_is_linear(mix, divisor, corrected, kept, values, removed, pivot)
  }

  corrected
}

fn common_divisor(numbers: [i128]) -> i128 {
  claim result > 0 and every number in numbers { number % result == 0 }

  var divisor: i128 = 0
  for number in numbers {
    if number != 0 { divisor = gcd(divisor, number.abs()) }
    if divisor == 1 { return 1 }
  }

  // Testing the divisor spares a proof about `gcd`, since 1 would be just as correct.
  if divisor > 0 and numbers.all(number => number % divisor == 0) { divisor } else { 1 }
}

fn gcd(a: i128, b: i128) -> i128 {
  if b == 0 { a } else { gcd(b, a % b) }
}
