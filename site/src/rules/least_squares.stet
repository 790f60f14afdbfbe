// Picks one solution to show, where the equations allow many. It works in floats, so nothing exact
// may depend on it.
import math { pi }
import ./linear { Term, Unknown, Values, unknown_count }

pub type Vector = [F64; unknown_count]

// Of the solutions in which `whole` is 1, the one with the least sum of squares. It's the
// projection of that unknown's axis onto the solutions. There has to be such a solution.
pub fn smallest(basis: [Values], whole: Unknown) -> Vector {
  var projection = [0.0; unknown_count]
  for axis in perpendicular(basis) { add(edit projection, axis, axis[whole] / dot(axis, axis)) }

  var scaled = [0.0; unknown_count]
  add(edit scaled, projection, 1.0 / projection[whole])
  scaled
}

// The average of some solutions, each scaled so that `whole` is 1.
pub fn average(solutions: [Values], whole: Unknown) -> Vector {
  var sum = [0.0; unknown_count]
  for solution in solutions {
    for at, value in solution {
      sum[at] += F64(value) / F64(solution[whole]) / F64(solutions.size)
    }
  }

  sum
}

// Goes part of the way from one solution to another. The step isn't a simple fraction, so that two
// values of opposite signs don't cancel.
pub fn toward(start: Vector, goal: Vector) -> Vector {
  step = 0.5.sqrt()
  var blend = [0.0; unknown_count]
  add(edit blend, start, 1.0 - step)
  add(edit blend, goal, step)
  blend
}

// Mixes in a little of some other solutions, each scaled so that `whole` is 1. No sum of simple
// multiples of their weights is zero, so a value that's in any of them isn't canceled.
pub fn tinged(start: Vector, others: [Values], whole: Unknown) -> Vector {
  var blend = start
  for at, other in others {
    weight = 0.01 / (F64(at) + pi)
    add(edit blend, average([other], whole), weight)
    add(edit blend, start, -weight)
  }

  blend
}

// Gram and Schmidt's method, for a basis whose vectors are at right angles.
fn perpendicular(basis: [Values]) -> List<Vector> {
  var axes = List<Vector>()
  for solution in basis {
    var next = [0.0; unknown_count]
    for at, value in solution { next[at] = F64(value) }
    for axis in axes {
      overlap = dot(next, axis) / dot(axis, axis)
      add(edit next, axis, -overlap)
    }

    if dot(next, next) > 0.0 { axes.push(next) }
  }

  axes
}

fn add(edit sum: Vector, vector: Vector, factor: F64) {
  for at, value in vector { sum[at] += factor * value }
}

fn dot(a: Vector, b: Vector) -> F64 {
  var sum = 0.0
  for at, value in a { sum += value * b[at] }

  sum
}

test "a whole is spread over the unknowns that add up to it, and no others" {
  basis = linear.solve([
    [
      Term { factor: -1, unknown: 0 },
      Term { factor: 1, unknown: 1 },
      Term { factor: 2, unknown: 2 },
    ],
    [Term { factor: 1, unknown: 3 }, Term { factor: 1, unknown: 4 }],
  ])
  expect smallest(basis, 0)[..5].map(it => it.to_fixed(6))
    == ["1.000000", "0.200000", "0.400000", "0.000000", "0.000000"]
}
