// Looks for a path by which a gear could drive through a given part. A path is a balance of torques
// that has no part to spare, so it leaves out any loop of parts that only strain against each
// other.
import ./cone { System }
import ./linear { Unknown, Values, unknown_count }

pub fn through(system: System, part: Unknown) -> Values? {
  among(linear.solve(system.equations), system, part)
}

// The same, for a caller that has solved the system's equations already.
pub fn among(basis: [Values], system: System, part: Unknown) -> Values? {
  search(basis, system, part, [system.drive, part])
}

// It may skip the paths that don't use all of `kept`, which its caller tries.
fn search(basis: [Values], system: System, part: Unknown, kept: [Unknown]) -> Values? {
  reached = tied_to(basis, system.drive)
  if not kept.all(unknown => reached.has(unknown)) { return none }

  // The solver's solutions have no part to spare, so each is either a path or a loop.
  using = basis.filter(it => it[part] != 0)
  for solution in using {
    path = if solution[system.drive] < 0 { cone.opposite(solution) } else { solution }
    if path[system.drive] > 0 and system.limits.all(limit => linear.error(limit, path) >= 0) {
      return path
    }
  }

  // Any other path avoids some part of each of those.
  choices = try using.map(it => others_in(it, kept)).min_by(it => it.size)
  for at, avoided in choices {
    found =
      search(linear.constrain(copy basis, cone.only(avoided)), system, part, kept + choices[..at])
    if found is not none { return found }
  }

  none
}

// The unknowns that a chain of overlapping solutions leads to. But for the one-ways' directions,
// those are just the ones on some path, so the search needn't try every loop that's off to a side.
fn tied_to(basis: [Values], drive: Unknown) -> List<Unknown> {
  var found: List<Unknown> = [drive], rest: List<Values> = basis
  while rest.find_where(it => found.any(unknown => it[unknown] != 0)) is some(at) {
    found += others_in(rest.swap_remove(at), found)
  }

  found
}

fn others_in(solution: Values, kept: [Unknown]) -> List<Unknown> {
  var found = List<Unknown>()
  for unknown in 0..unknown_count {
    if solution[unknown] != 0 and not kept.has(unknown) { found.push(unknown) }
  }

  found
}
