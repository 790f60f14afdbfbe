// What the rest of the page takes for granted about a drawing. Editing keeps it true, and a file or
// a saved job has to show it.
import ./transmission { Drum, Gear, Gearset, Link, LinkId, Transmission, max_directions }

pub fn is_well_formed(unit: Transmission) -> Bool {
  has_valid_items(unit) and has_no_loose_ends(unit)
}

pub fn has_valid_items(unit: Transmission) -> Bool {
  is_name(unit.name)
    and are_valid_gearsets(unit.gearsets)
    and are_valid_drums(unit.drums)
    and are_valid_links(unit.links)
    and unit.links.count(link => link.ahead is not none) <= max_directions
    and are_valid_gears(unit.gears)
}

// Each link joins points that are drawn, and each tick is for a link that can be applied.
pub fn has_no_loose_ends(unit: Transmission) -> Bool {
  (unit.links.all(link => unit.has_point(link.from) and unit.has_point(link.to)))
    and unit.gears.all(gear => gear.applied.all(id => can_apply(unit.links, id)))
}

fn can_apply(links: [Link], id: LinkId) -> Bool {
  links.any(link => link.id == id and link.kind != :shaft and link.ahead is none)
}

pub fn is_name(text: Str) -> Bool { not text.is_blank() and text.trim() == text }

fn are_valid_gearsets(gearsets: [Gearset]) -> Bool {
  every at, gearset in gearsets {
    is_name(gearset.name) and every earlier in 0..at { gearsets[earlier].id != gearset.id }
  }
}

fn are_valid_drums(drums: [Drum]) -> Bool {
  every at, drum in drums {
    is_name(drum.name) and every earlier in 0..at { drums[earlier].id != drum.id }
  }
}

fn are_valid_links(links: [Link]) -> Bool {
  every at, link in links {
    is_name(link.name) and is_wired_right(link) and every earlier in 0..at {
      links[earlier].id != link.id and not is_same_shaft(links[earlier], link)
    }
  }
}

fn are_valid_gears(gears: [Gear]) -> Bool {
  every at, gear in gears {
    is_name(gear.name)
      and has_no_repeats(gear.applied)
      and every earlier in 0..at { gears[earlier].id != gear.id }
  }
}

// A link joins two different things, with the case last. A brake or a band ends there, and a clutch
// doesn't. Only a one-way has a direction.
pub fn is_wired_right(link: Link) -> Bool {
  link.from != link.to
    and link.from != :case
    and (link.ahead is none or link.kind == :one_way)
    and match link.kind {
      :brake | :band => link.to == :case
      :clutch => link.to != :case
      :shaft | :one_way => true
    }
}

pub fn is_same_shaft(a: Link, b: Link) -> Bool {
  a.kind == :shaft
    and b.kind == :shaft
    and ((a.from == b.from and a.to == b.to) or (a.from == b.to and a.to == b.from))
}

pub fn has_no_repeats(ticks: [LinkId]) -> Bool {
  every at, tick in ticks {
    every earlier in 0..at { ticks[earlier] != tick }
  }
}
