fn equation(terms: [(Int, Unknown)]) -> Equation {
  terms.map(((factor, unknown)) => Term { factor, unknown })
}

// The solutions in which any of the first three unknowns isn't zero.
fn first_three(equations: [Equation]) -> List<List<Int>> {
  solve(equations).map(values => values[..3].map(it => it.abs())).filter(it => it != [0, 0, 0])
}

test "two equations in three unknowns leave one solution, in its lowest terms" {
  found = first_three([equation([(4, 0), (-6, 1)]), equation([(10, 1), (-4, 2)])])
  expect found == [[3, 2, 5]]
}

test "an equation that's repeated changes nothing" {
  same = equation([(1, 0), (-1, 1)])
  expect first_three([same, same]) == [[1, 1, 0], [0, 0, 1]]
}

test "equations that disagree leave only zero" {
  expect first_three([equation([(1, 0), (-1, 1)]), equation([(1, 0), (-2, 1)])]) == [[0, 0, 1]]
}
