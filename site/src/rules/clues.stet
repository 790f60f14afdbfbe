// Turns a road test's marks into clues, and says how each bears on a failure.
import ./braking
import ./effect
import ./evidence { could_drop, explains, is_seen, rules_out }
import ./motion
import ./transmission { Gear, Part, Transmission }

pub type Sign = works | slips | lower_gear | brakes | freewheels

// A mark that counts, as what it counts for.
pub data Clue { gear: Gear, sign: Sign }

pub fn Clue.is_complaint(self) -> Bool { @sign is :slips | :lower_gear | :freewheels }

pub fn of(unit: Transmission) -> List<Clue> {
  claim result == evidence.seen(unit)

  possible = unit.gears.flat_map(gear => Sign.all.map(sign => Clue { gear, sign }))
  possible.filter(clue => counts(unit, clue))
}

fn counts(unit: Transmission, clue: Clue) -> Bool {
  claim result == is_seen(unit, clue)

  gear = clue.gear
  match clue.sign {
    :works => gear.mark == :works and motion.drives(unit, gear, [])
    :slips => gear.mark is :slips | :lower_gear
      and motion.drives(unit, gear, [])
      and (gear.mark == :slips or not can_drop(unit, gear))
    :lower_gear => gear.mark == :lower_gear and can_drop(unit, gear)
    :brakes => gear.braking == :brakes and braking.is_present(unit, gear)
    :freewheels => gear.braking == :freewheels and braking.is_present(unit, gear)
  }
}

fn can_drop(unit: Transmission, gear: Gear) -> Bool {
  claim result == could_drop(unit, gear)

  unit.undirected_one_ways().is_empty()
    and unit.parts().any(part => effect.of(unit, gear, [part]) is :drops(_))
}

// Whether the failure of these parts would cause the complaint.
pub fn Clue.is_caused_by(self, unit: Transmission, parts: [Part]) -> Bool {
  claim result == explains(unit, self, parts)

  match @sign {
    :slips => effect.of(unit, @gear, parts) != :unchanged
    :lower_gear => effect.of(unit, @gear, parts) is :drops(_)
    :freewheels => motion.coasts(unit, @gear, parts)
    :works | :brakes => false
  }
}

// Whether the failure of these parts would take away what he saw.
pub fn Clue.clears(self, unit: Transmission, parts: [Part]) -> Bool {
  claim result == rules_out(unit, self, parts)

  match @sign {
    :works => effect.of(unit, @gear, parts) != :unchanged
    :lower_gear => not motion.drives(unit, @gear, parts)
    :brakes => motion.coasts(unit, @gear, parts)
    :slips | :freewheels => false
  }
}
