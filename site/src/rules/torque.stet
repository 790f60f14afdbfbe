// Lists what each part carries in a gear, for the picture and the apply chart.
import ./balance { input_torque, is_balanced, is_right_way, unknown_for }
import ./cone { Cone, System }
import ./fraction { Fraction }
import ./least_squares { Vector }
import ./linear { Values, Wide }
import ./load_path
import ./motion
import ./spread { least_torque }
import ./transmission { Gear, Link, Part, Transmission }

part proofs/torque

// `share` is a fraction of the input's torque, which a link passes from its first end to its
// second. It's none if other parts do the same job, since they could divide that in any way.
// `sample` is then from a way that spreads it over them all.
pub data Load { part: Part, share: Fraction?, sample: F64 }

// Whether these parts can bear the input's torque with no help from any other one-way, and the one
// part then always has this share of it.
spec fn carries(
  unit: Transmission,
  gear: Gear,
  failed: [Part],
  loaded: [Load],
  part: Part,
  share: Fraction,
) -> Bool {
  (any torques: Wide { is_balanced(unit, gear, failed, torques) }) and every torques: Wide {
    if is_balanced(unit, gear, failed, torques) and every link in unit.links {
      link.ahead is none
        or loaded.any(it => it.part == :link(link.id))
        or torques.values[unknown_for(:link(link.id))] == 0
    } {
      cone.is_share(torques.values[unknown_for(part)], torques.values[input_torque], share)
    }
  }
}

spec fn is_loaded_right_way(link: Link, load: Load) -> Bool {
  if load.share is some(share) { return is_right_way(link, share.top) }
  spread.is_right_way(link, load.sample)
}

// The parts that carry any torque, or could share it. There are none unless the gear has a ratio.
pub fn loads(unit: Transmission, gear: Gear, failed: [Part]) -> List<Load> {
  // A share that's given is exact, in every way that the torques could balance.
  claim every load in result {
    if load.share is some(share) { carries(unit, gear, failed, result, load.part, share) }
  }

  // A one-way is never loaded while it overruns, or the wrong way.
  claim every load in result {
    if load.part is :link(id) {
      any link in unit.links { link.id == id and motion.holds(unit, gear, failed, link) }
    }
  }

  claim every load in result {
    every link in unit.links {
      if load.part == :link(link.id) and motion.holds(unit, gear, failed, link) {
        is_loaded_right_way(link, load)
      }
    }
  }

  if not motion.drives(unit, gear, failed) { return [] }
  links = motion.holding_links(unit, gear, failed)
  system = balance.of(unit, gear, failed, links)
  (paths, idle) = trace_one_ways(system, links)
  busy = links.filter(link => not idle.has(:link(link.id)))
  parts = parts_in_play(unit, failed, busy)
  exact = Cone(balance.without(system, idle))
  found = nonzero_loads(parts, exact, spread.of(exact.system, parts, busy, paths))
  proof one_ways_push(unit, gear, failed, idle, exact.system, found)
  found
}

// Returns a path for the power through each one-way that's on any, and the one-ways that are on
// none. One can be locked and yet be idle, as a low roller is in reverse.
fn trace_one_ways(system: System, links: [Link]) -> (List<Values>, List<Part>) {
  claim every part in result.1 {
    any link in links { link.ahead is not none and part == :link(link.id) }
  }

  one_ways = links.filter(it => it.ahead is not none).map(it => Part.link(it.id))
  paths = one_ways.filter_map(part => load_path.through(system, unknown_for(part)))
  idle = one_ways.filter(part => paths.all(path => path[unknown_for(part)] == 0))
  (paths, idle)
}

// These links, and the gearsets that haven't failed.
fn parts_in_play(unit: Transmission, failed: [Part], links: [Link]) -> List<Part> {
  claim every part in result {
    if part is :link(id) {
      any link in links { link.id == id }
    }
  }

  gearsets = unit.gearsets.filter(it => not failed.has(:gearset(it.id)))
  links.map(it => Part.link(it.id)) + gearsets.map(it => Part.gearset(it.id))
}

// A part has its exact share if that's settled, and otherwise its sample.
fn nonzero_loads(parts: [Part], exact: Cone, samples: Vector) -> List<Load> {
  claim every load in result { parts.has(load.part) }
  claim every load in result {
    if load.share is some(share) {
      is_settled(exact.system, load.part, share)
    } else {
      identical(load.sample, samples[unknown_for(load.part)])
    }
  }

  found = parts.map(part => {
    share = exact.share(unknown_for(part))
    Load { part, share, sample: share?.to_float() else samples[unknown_for(part)] }
  })

  // Parts in a loop could strain against each other even where no power reaches them.
  found.filter(it => if it.share is some(share) {
    not share.is_zero()
  } else {
    it.sample.abs() > least_torque
  })
}
