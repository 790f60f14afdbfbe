// The transmissions that a rebuilder keeps, one of which is open.
import json { Json }
import ./editing
import ./transmission { LinkId, Transmission }
import ./well_formed { is_well_formed }

pub data Jobs { units: List<Transmission>, open: Size } where open < units.size
pub Jobs is Json

pub fn Jobs.read(text: Str) -> Jobs? {
  var jobs = try json.try_decode<Jobs>(text)
  for edit unit in jobs.units { tidy(edit unit) }
  if jobs.units.all(is_well_formed) { jobs } else { none }
}

// The page used to open files with blank or padded names and repeated ticks, and then save them.
// Refusing one of those now would hide every other job too.
fn tidy(edit unit: Transmission) {
  unit.name = tidy_name(unit.name)
  for edit gearset in unit.gearsets { gearset.name = tidy_name(gearset.name) }
  for edit drum in unit.drums { drum.name = tidy_name(drum.name) }
  for edit link in unit.links { link.name = tidy_name(link.name) }
  for edit gear in unit.gears {
    gear.name = tidy_name(gear.name)
    gear.applied = without_repeats(gear.applied)
  }
}

fn tidy_name(name: Str) -> Text {
  if name.is_blank() { "Unnamed" } else { name.trim() }
}

fn without_repeats(ticks: [LinkId]) -> List<LinkId> {
  var kept = List<LinkId>()
  for tick in ticks {
    if not kept.has(tick) { kept.push(tick) }
  }

  kept
}

pub fn Jobs.unit(self) -> Transmission { @units[@open] }

// Opens the new one, under a name that no other has.
pub fn Jobs.adding(self, take unit: Transmission) -> Jobs {
  claim result.units[..result.open] == @units

  stem = copy unit.name
  var number = 1
  while @units.any(other => other.name == unit.name) {
    number += 1
    unit.name = "{stem} {number}"
  }

  Jobs { units: @units + [unit], open: @units.size }
}

// If that was the only one, a blank drawing takes its place.
pub fn Jobs.without_open(self) -> Jobs {
  units = @units[..@open] + @units[@open + 1..]
  if units.is_empty() { return Jobs { units: [blank()], open: 0 } }
  Jobs { units, open: min(@open, units.size - 1) }
}

pub fn blank() -> Transmission {
  Transmission {
    name: "My transmission",
    gearsets: [transmission.Gearset { id: 0, name: "P1", teeth: editing.usual_teeth }],
    gears: [transmission.Gear { id: 0, name: "Gear 1" }],
  }
}
