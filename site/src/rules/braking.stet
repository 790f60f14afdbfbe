// Works out whether a gear holds the car back when the throttle is closed.
import ./evidence { has_engine_braking }
import ./motion { can_coast }
import ./transmission { Gear, Part, Transmission }

// A one-way that has no direction would seem to hold on the overrun too.
pub fn is_known(unit: Transmission) -> Bool { unit.undirected_one_ways().is_empty() }

pub fn is_present(unit: Transmission, gear: Gear) -> Bool {
  claim result == has_engine_braking(unit, gear)

  is_known(unit) and motion.is_forward(unit, gear) and not motion.coasts(unit, gear, [])
}

pub fn is_lost(unit: Transmission, gear: Gear, failed: [Part]) -> Bool {
  claim result == (has_engine_braking(unit, gear) and can_coast(unit, gear, failed))

  is_present(unit, gear) and motion.coasts(unit, gear, failed)
}
