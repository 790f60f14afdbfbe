// Where parts share a load, they could divide it in any way. This picks one way for the picture, in
// which each of them has some. It works in floats, so nothing exact may depend on it.
import ./balance { input_torque, unknown_for }
import ./cone { System }
import ./least_squares { Vector }
import ./linear { Values }
import ./load_path
import ./transmission { End, Link, Part }

// Any smaller share of the input's torque is what's left when two torques have canceled.
pub const least_torque = 1.0e-9

// Whether a one-way that passes this torque has some load, and has it the way that it can hold.
pub spec fn is_right_way(link: Link, passed: F64) -> Bool {
  link.ahead is none or if link.ahead == End.from { passed < 0.0 } else { passed > 0.0 }
}

// Each part's torque, as a share of the input's. `links` has the links among `parts`, and `paths`
// has a path through each one-way among those.
pub fn of(system: System, parts: [Part], links: [Link], paths: [Values]) -> Vector {
  claim every link in links { is_right_way(link, result[unknown_for(:link(link.id))]) }

  basis = linear.solve(system.equations)
  most_even = least_squares.smallest(basis, input_torque)
  with_one_ways_pushing(with_bridges_loaded(most_even, system, basis, parts), links, paths)
}

// The most even spread leaves nothing to a part that bridges two balanced paths, though it could
// share the load. So a little is sent along a path through each such part.
fn with_bridges_loaded(start: Vector, system: System, basis: [Values], parts: [Part]) -> Vector {
  left_out = parts.filter(part => start[unknown_for(part)].abs() <= least_torque)
  bridging = left_out.filter_map(part => load_path.among(basis, system, unknown_for(part)))
  least_squares.tinged(start, bridging, input_torque)
}

// An even spread may load a one-way the wrong way. If so, it's moved toward the paths, which
// between them load every one-way the right way.
fn with_one_ways_pushing(start: Vector, links: [Link], paths: [Values]) -> Vector {
  claim every link in links { is_right_way(link, result[unknown_for(:link(link.id))]) }

  var torques = start
  if links.all(link => is_pushing(link, torques, least_torque)) { return torques }
  average = least_squares.average(paths, input_torque)
  loop {
    torques = least_squares.toward(torques, average)
    if links.all(link => is_pushing(link, torques, 0.0)) { return torques }
  }
}

fn is_pushing(link: Link, torques: Vector, least: F64) -> Bool {
  passed = torques[unknown_for(:link(link.id))]
  match link.ahead {
    none => true
    some(:from) => passed < -least
    some(:to) => passed > least
  }
}
