// What a change took from a drawing besides the thing that it was asked to. It's found by comparing
// the drawing before and after, so it covers any kind of change.
import ./editing { Change }
import ./transmission { Gear, Link, Transmission }

pub data Losses {
  removed: List<Link>,

  // The parts and the gears of the ticks that went.
  unticked: List<Link>,
  gears: List<Gear>,
}

pub fn of(before: Transmission, change: Change, after: Transmission) -> Losses {
  // No link goes unlisted unless he removed it, and none that's still there is listed.
  claim every link in before.links {
    after.links.any(it => it.id == link.id)
      or change == :remove(:link(link.id))
      or result.removed.has(link)
  }

  claim every link in result.removed {
    before.links.has(link) and after.links.all(it => it.id != link.id)
  }

  // No tick goes unlisted unless he unticked it, or removed its gear or its part.
  claim every gear in before.gears {
    every link in before.links {
      not gear.applied.has(link.id)
        or after.gears.any(it => it.id == gear.id and it.applied.has(link.id))
        or change == :apply(gear.id, link.id, false)
        or change == :remove(:gear(gear.id))
        or change == :remove(:link(link.id))
        or (result.unticked.has(link) and result.gears.has(gear))
    }
  }

  links = before.links.filter(link => change != :remove(:link(link.id)))
  gears = before.gears.filter(gear => change != :remove(:gear(gear.id)))
  Losses {
    removed: links.filter(link => after.link(link.id) is none),
    unticked: links.filter(link => gears.any(gear => is_tick_lost(gear, link, change, after))),
    gears: gears.filter(gear => links.any(link => is_tick_lost(gear, link, change, after))),
  }
}

fn is_tick_lost(gear: Gear, link: Link, change: Change, after: Transmission) -> Bool {
  gear.applied.has(link.id)
    and change != :apply(gear.id, link.id, false)
    and not after.gears.any(it => it.id == gear.id and it.applied.has(link.id))
}
