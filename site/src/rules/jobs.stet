// The transmissions that a rebuilder keeps, one of which is open.
import json { Json }
import ./editing { Change, Refusal }
import ./transmission { LinkId, Transmission }
import ./well_formed { is_name, is_well_formed }

// How many jobs were in some text. That can't be known for sure if the text isn't JSON, and `all`
// means that no job in it could be read.
pub type Extent = one_job | at_least(Size) | all

// Saved text that couldn't be read, just as it was found.
pub data Unreadable { text: Text, extent: Extent }
pub Unreadable is Json

// `unreadable` is what was found among the jobs, and hasn't yet been saved anywhere else.
pub data Jobs { units: List<Transmission>, open: Size, unreadable: List<Unreadable> = [] }
  where open < units.size

// What's already saved has the shorter key.
pub Jobs is Json { unreadable as "unread" }

// One drawing that isn't well formed would be set aside, so whatever makes a Jobs has to keep
// this. It isn't a claim on the type, since `stet accept` won't let a saved type be narrowed.
pub fn Jobs.is_readable(self) -> Bool { @units.all(unit => is_well_formed(unit)) }

pub fn Jobs.read(text: Str) -> Jobs? {
  claim if result is some(jobs) { jobs.is_readable() }

  checked(try json.try_decode<Jobs>(text))
}

pub fn read_job(text: Str) -> Transmission? {
  claim if result is some(unit) { is_well_formed(unit) }
  claim if json.try_decode<Transmission>(text) is some(unit) and is_well_formed(unit) {
    result == unit
  }

  checked(Jobs { units: [try json.try_decode<Transmission>(text)], open: 0 })?.unit()
}

fn checked(take found: Jobs) -> Jobs? {
  // Whatever the page could have saved is accepted, just as it is.
  claim if (old found).is_readable() { result == old found }

  if found.is_readable() { return found }
  for edit unit in found.units { tidy(edit unit) }
  if found.is_readable() { found } else { none }
}

// The page used to open files with blank or padded names and repeated ticks, and then save them.
// Refusing one of those now would hide a job that used to open.
fn tidy(edit unit: Transmission) {
  unit.name = tidy_name(unit.name)
  for edit gearset in unit.gearsets { gearset.name = tidy_name(gearset.name) }
  for edit drum in unit.drums { drum.name = tidy_name(drum.name) }
  for edit link in unit.links { link.name = tidy_name(link.name) }
  for edit gear in unit.gears {
    gear.name = tidy_name(gear.name)
    gear.applied = without_repeats(gear.applied)
  }
}

fn tidy_name(name: Str) -> Text {
  if name.is_blank() { "Unnamed" } else { name.trim() }
}

fn without_repeats(ticks: [LinkId]) -> List<LinkId> {
  var kept = List<LinkId>()
  for tick in ticks {
    if not kept.has(tick) { kept.push(tick) }
  }

  kept
}

pub fn Jobs.unit(self) -> Transmission { @units[@open] }

pub fn Jobs.changed(self, change: Change) -> Jobs fails Refusal {
  claim if succeeds and @is_readable() { result.is_readable() }

  // A change touches no job but the open one.
  claim if succeeds {
    result.open == @open and result.units == @units.with_item_at(@open, result.units[@open])
  }

  var units = copy @units
  units[@open] = editing.changed(@unit(), change)
  Jobs { ..self, units }
}

// Opens the new one, under a name that no other has.
pub fn Jobs.adding(self, take unit: Transmission) -> Jobs {
  claim if @is_readable() and is_well_formed(old unit) { result.is_readable() }
  claim result.units[..result.open] == @units

  unit.name = @free_title(unit.name)
  Jobs { ..self, units: @units + [unit], open: @units.size }
}

fn Jobs.free_title(self, stem: Str) -> Text {
  claim if is_name(stem) { is_name(result) }
  claim every other in @units { other.name != result }

  var title: Text = stem, number = 1
  while @units.any(other => other.name == title) {
    number += 1
    title = "{stem} {number}"
  }

  title
}

// If that was the only one, a blank drawing takes its place.
pub fn Jobs.without_open(self) -> Jobs {
  claim if @is_readable() { result.is_readable() }
  claim if @units.size > 1 { result.units == @units.without(@open) }

  units = @units[..@open] + @units[@open + 1..]
  if units.is_empty() { return Jobs { ..self, units: [blank()], open: 0 } }
  Jobs { ..self, units, open: min(@open, units.size - 1) }
}

pub fn blank() -> Transmission {
  claim is_well_formed(result)

  Transmission {
    name: "My transmission",
    gearsets: [transmission.Gearset { id: 0, name: "P1", teeth: editing.usual_teeth }],
    gears: [transmission.Gear { id: 0, name: "Gear 1" }],
  }
}
