// The changes that a rebuilder can make to a drawing. None of them leaves a loose end.
import ./transmission {
  BrakingMark, Drum, DrumId, End, Gear, GearId, Gearset, GearsetId, Kind, Link, LinkId, Mark,
  Member, Part, Planets, Point, Teeth, Transmission, differ_only_in_flags, max_directions,
}
import ./well_formed {
  has_no_loose_ends, has_no_repeats, has_valid_items, is_name, is_same_shaft, is_well_formed,
  is_wired_right,
}

pub const usual_teeth = Teeth { sun: 30, ring: 72 }

// Anything that has a name, and can be removed.
pub type Item = gearset(GearsetId) | drum(DrumId) | link(LinkId) | gear(GearId)

pub type Change =
  | set_title(Text)
  | add_gearset
  | add_drum
  | add_gear
  | add_link(Kind, Point, Point)
  | rewire(LinkId, Kind, Point, Point)
  | set_direction(LinkId, ahead: End?)
  | flag(Part, is_weak: Bool)
  | rename(Item, Text)
  | remove(Item)
  | set_teeth(GearsetId, Teeth)
  | set_planets(GearsetId, Planets)
  | apply(GearId, LinkId, Bool)
  | move_gear(GearId, places: Int)
  | mark(GearId, Mark)
  | mark_braking(GearId, BrakingMark)
  | clear_marks

pub data Refusal { reason: Text }

pub fn changed(take unit: Transmission, change: Change) -> Transmission fails Refusal {
  claim if succeeds and is_well_formed(old unit) { is_well_formed(result) }

  // A name is refused only if it's blank, and a direction only if it would be a fifth. Nothing else
  // is unless it adds or rewires a part.
  claim match change {
    :set_title(name) | :rename(_, name) => fails == name.is_blank()
    :set_direction(id, ahead) => fails
      == (ahead is not none
        and (old unit).link(id) is some(link)
        and link.kind == :one_way
        and link.ahead is none
        and (old unit).links.count(it => it.ahead is not none) >= max_directions)
    :add_gearset | :add_drum | :add_gear | :add_link(_, _, _) | :rewire(_, _, _, _) => true
    else => succeeds
  }

  // Flagging a part changes nothing but flags, so it changes no mark.
  claim if succeeds and change is :flag(_, _) and is_well_formed(old unit) {
    differ_only_in_flags(old unit, result)
  }

  match change {
    :set_title(name) => unit.name = checked_name(name)
    :add_gearset => add_gearset(edit unit)
    :add_drum => add_drum(edit unit)
    :add_gear => add_gear(edit unit)
    :add_link(kind, from, to) => add_link(edit unit, kind, from, to)
    :rewire(id, kind, from, to) => rewire(edit unit, id, kind, from, to)
    :set_direction(id, ahead) => set_direction(edit unit, id, ahead)
    :flag(part, is_weak) => flag(edit unit, part, is_weak)
    :rename(item, name) => rename(edit unit, item, checked_name(name))
    :remove(item) => remove(edit unit, item)
    :set_teeth(id, teeth) => for edit it in unit.gearsets {
      if it.id == id { it.teeth = teeth }
    }
    :set_planets(id, planets) => for edit it in unit.gearsets {
      if it.id == id { it.planets = planets }
    }
    :apply(id, link, is_applied) => apply(edit unit, id, link, is_applied)
    :move_gear(id, places) => move_gear(edit unit, id, places)
    :mark(id, mark) => for edit it in unit.gears {
      if it.id == id { it.mark = mark }
    }
    :mark_braking(id, mark) => for edit it in unit.gears {
      if it.id == id { it.braking = mark }
    }
    :clear_marks => clear_marks(edit unit)
  }

  // The only harm that a change can have done by now is to leave a loose end.
  prove if is_well_formed(old unit) { has_valid_items(unit) }
  without_loose_ends(unit)
}

// Drops the links to points that have gone, and the ticks for links that can't be applied.
fn without_loose_ends(take unit: Transmission) -> Transmission {
  claim has_no_loose_ends(result)
  claim if has_valid_items(old unit) { has_valid_items(result) }

  // It runs after every change, so it mustn't cost the rebuilder a link or a tick that's sound.
  claim if has_no_loose_ends(old unit) { result == old unit }

  unit.links = unit.links.filter(link => unit.has_point(link.from) and unit.has_point(link.to))
  elements = unit.links.filter(link => link.takes_ticks()).map(link => link.id)
  unit.gears = unit.gears.map(gear => applying_only(gear, elements))
  unit
}

fn applying_only(gear: Gear, elements: [LinkId]) -> Gear {
  claim result.id == gear.id and result.name == gear.name
  claim every id in result.applied { elements.has(id) }
  claim if has_no_repeats(gear.applied) { has_no_repeats(result.applied) }
  claim if every id in gear.applied { elements.has(id) } { result == gear }

  Gear { ..gear, applied: gear.applied.filter(id => elements.has(id)) }
}

fn add_gearset(edit unit: Transmission) {
  claim if has_valid_items(old unit) { has_valid_items(unit) }

  id = free_id(unit.gearsets.map(it => it.id), transmission.max_gearsets, "gearsets")
  name = free_name("P", unit.gearsets.map(it => it.name))
  unit.gearsets.push(Gearset { id, name, teeth: usual_teeth })
}

fn add_drum(edit unit: Transmission) {
  claim if has_valid_items(old unit) { has_valid_items(unit) }

  id = free_id(unit.drums.map(it => it.id), transmission.max_drums, "drums")
  unit.drums.push(Drum { id, name: free_name("Drum ", unit.drums.map(it => it.name)) })
}

fn add_gear(edit unit: Transmission) {
  claim if has_valid_items(old unit) { has_valid_items(unit) }

  id = free_id(unit.gears.map(it => it.id), transmission.max_gears, "gears")
  unit.gears.push(Gear { id, name: free_name("Gear ", unit.gears.map(it => it.name)) })
}

fn add_link(edit unit: Transmission, kind: Kind, from: Point, to: Point) {
  claim if has_valid_items(old unit) { has_valid_items(unit) }

  id = free_id(unit.links.map(it => it.id), transmission.max_links, "shafts, clutches and brakes")
  link = checked_link(unit, Link { id, name: "", kind, from, to })
  name = free_name("{link.kind.label} ", unit.links.map(it => it.name))
  unit.links.push(Link { ..link, name })
}

fn rewire(edit unit: Transmission, id: LinkId, kind: Kind, from: Point, to: Point) {
  claim if has_valid_items(old unit) { has_valid_items(unit) }

  at = unit.links.find_where(it => it.id == id) else return
  unit.links[at] = checked_link(unit, Link { ..unit.links[at], kind, from, to })
}

fn set_direction(edit unit: Transmission, id: LinkId, ahead: End?) {
  claim if has_valid_items(old unit) { has_valid_items(unit) }

  at = unit.links.find_where(it => it.id == id) else return
  if unit.links[at].kind != :one_way { return }
  is_full = unit.links.count(it => it.ahead is not none) >= max_directions
  if is_full and ahead is not none and unit.links[at].ahead is none {
    fail Refusal { reason: "Only {max_directions} one-ways in a drawing can have a direction." }
  }

  unit.links[at].ahead = ahead
}

// Puts the case last, and calls a friction part a brake if it ends there, and a clutch if not.
fn checked_link(unit: Transmission, take link: Link) -> Link {
  claim if succeeds {
    result.id == old link.id
      and result.name == old link.name
      and (result.ahead is not none) == (old link.ahead is not none and result.kind == :one_way)
      and is_wired_right(result)
      and every other in unit.links { other.id == result.id or not is_same_shaft(other, result) }
  }

  if link.from == link.to {
    fail Refusal { reason: "Choose two different things to join." }
  }

  if link.from == :case {
    (link.from, link.to) = (link.to, link.from)
    link.ahead = link.ahead.map(end => if end == :from { End.to } else { End.from })
  }

  if link.kind != :one_way { link.ahead = none }
  if link.kind == :clutch and link.to == :case { link.kind = :brake }
  if link.kind is :brake | :band and link.to != :case { link.kind = :clutch }
  shafts = unit.links.filter(other => other.kind == :shaft and other.id != link.id)
  if link.kind == :shaft and shafts.any(it => it.touches(link.from) and it.touches(link.to)) {
    fail Refusal { reason: "A shaft already joins those two." }
  }

  link
}

fn flag(edit unit: Transmission, part: Part, is_weak: Bool) {
  claim if has_valid_items(old unit) { has_valid_items(unit) }
  claim differ_only_in_flags(old unit, unit)
  claim if has_no_loose_ends(old unit) { has_no_loose_ends(unit) }

  match part {
    :gearset(id) => for edit it in unit.gearsets {
      if it.id == id { it.is_weak = is_weak }
    }
    :link(id) => for edit it in unit.links {
      if it.id == id { it.is_weak = is_weak }
    }
  }
}

fn rename(edit unit: Transmission, item: Item, name: Str) {
  proved require is_name(name)
  claim if has_valid_items(old unit) { has_valid_items(unit) }

  match item {
    :gearset(id) => for edit it in unit.gearsets {
      if it.id == id { it.name = name }
    }
    :drum(id) => for edit it in unit.drums {
      if it.id == id { it.name = name }
    }
    :link(id) => for edit it in unit.links {
      if it.id == id { it.name = name }
    }
    :gear(id) => for edit it in unit.gears {
      if it.id == id { it.name = name }
    }
  }
}

fn remove(edit unit: Transmission, item: Item) {
  claim if has_valid_items(old unit) { has_valid_items(unit) }

  match item {
    :gearset(id) => unit.gearsets.retain(it => it.id != id)
    :drum(id) => unit.drums.retain(it => it.id != id)
    :link(id) => unit.links.retain(it => it.id != id)
    :gear(id) => unit.gears.retain(it => it.id != id)
  }
}

fn apply(edit unit: Transmission, id: GearId, link: LinkId, is_applied: Bool) {
  claim if has_valid_items(old unit) { has_valid_items(unit) }

  if edit unit.gears.first_where(it => it.id == id) is some(gear) {
    gear.applied.retain(it => it != link)
    if is_applied { gear.applied.push(link) }
  }
}

fn move_gear(edit unit: Transmission, id: GearId, places: Int) {
  claim if has_valid_items(old unit) { has_valid_items(unit) }

  at = unit.gears.find_where(it => it.id == id) else return
  if -at <= places < unit.gears.size - at { unit.gears.insert(at + places, unit.gears.remove(at)) }
}

fn clear_marks(edit unit: Transmission) {
  claim if has_valid_items(old unit) { has_valid_items(unit) }

  for edit it in unit.gears { (it.mark, it.braking) = (:untested, :untested) }
}

fn checked_name(name: Str) -> Text {
  claim if succeeds { is_name(result) }

  if name.is_blank() { fail Refusal { reason: "A name can't be blank." } }
  name.trim()
}

fn free_id(taken: [Int], limit: Int, things: Str) -> Int {
  claim if succeeds { 0 <= result < limit and not taken.has(result) }

  for id in 0..limit {
    if not taken.has(id) { return id }
  }

  fail Refusal { reason: "A drawing has room for {limit} {things}." }
}

fn free_name(stem: Str, taken: [Text]) -> Text {
  proved require stem.size > 0 and stem[0] is 'A'..='Z'
  claim is_name(result)

  var number = 1
  while taken.has("{stem}{number}") { number += 1 }
  "{stem}{number}"
}
