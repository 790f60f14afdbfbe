// The transmissions that a rebuilder keeps, one of which is open.
import json { Json }
import ./editing
import ./transmission { Transmission }

pub data Jobs { units: List<Transmission>, open: Size } where open < units.size
pub Jobs is Json

pub fn Jobs.read(text: Str) -> Jobs? {
  jobs = try json.try_decode<Jobs>(text)
  if jobs.units.all(editing.is_well_formed) { jobs } else { none }
}

pub fn Jobs.unit(self) -> Transmission { @units[@open] }

// Opens the new one, under a name that no other has.
pub fn Jobs.adding(self, take unit: Transmission) -> Jobs {
  claim result.units[..result.open] == @units

  stem = copy unit.name
  var number = 1
  while @units.any(other => other.name == unit.name) {
    number += 1
    unit.name = "{stem} {number}"
  }

  Jobs { units: @units + [unit], open: @units.size }
}

// If that was the only one, a blank drawing takes its place.
pub fn Jobs.without_open(self) -> Jobs {
  units = @units[..@open] + @units[@open + 1..]
  if units.is_empty() { return Jobs { units: [blank()], open: 0 } }
  Jobs { units, open: min(@open, units.size - 1) }
}

pub fn blank() -> Transmission {
  Transmission {
    name: "My transmission",
    gearsets: [transmission.Gearset { id: 0, name: "P1", teeth: editing.usual_teeth }],
    gears: [transmission.Gear { id: 0, name: "Gear 1" }],
  }
}
