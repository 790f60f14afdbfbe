// Whatever is removed or rewired in the list of parts, the page names all else that went.
import json
import test_tabs { BrowserTab, wait }
import ../rules/drawings { scrambled }
import ../rules/jobs { Jobs }
import ../rules/transmission { Transmission }
import ../steps { add_drum, exact_ratios, messages, open_row, saved, simpson, start, start_with }

with test_tabs

type Edit = remove_gearset | remove_drum | remove_link | make_shaft | make_one_way

// No name is inside another, so a message can be searched for each.
fn labeled(take unit: Transmission) -> Transmission {
  for edit it in unit.gearsets { it.name = "<gearset {it.id}>" }
  for edit it in unit.drums { it.name = "<drum {it.id}>" }
  for edit it in unit.links { it.name = "<link {it.id}>" }
  for edit it in unit.gears { it.name = "<gear {it.id}>" }
  unit
}

fn names_in(unit: Transmission) -> List<Text> {
  unit.gearsets.map(it => it.name)
    + unit.drums.map(it => it.name)
    + unit.links.map(it => it.name)
    + unit.gears.map(it => it.name)
}

// Each thing that went, and the part and the gear of each tick that went, apart from `removed`.
fn names_lost(before: Transmission, after: Transmission, removed: Str?) -> List<Text> {
  var lost = names_in(before).filter(name => not names_in(after).has(name) and name != removed)
  for at, gear in before.gears {
    for link in before.links {
      is_lost = gear.applied.has(link.id) and not after.gears[at].applied.has(link.id)
      if is_lost and link.name != removed { lost += [link.name, gear.name] }
    }
  }

  names_in(before).filter(name => lost.has(name))
}

fn names_said(tab: BrowserTab, unit: Transmission) -> List<Text> {
  names_in(unit).filter(name => messages(tab).any(it => it.contains(name)))
}

test "an edit, or its Redo, names just what else it removed" {
  set_time_limit(3m)
  seed = each(0..6)
  before = labeled(scrambled(u64(seed)))
  tab = start_with(json.encode(Jobs { units: [before], open: 0 }))
  tab.click("Draw")
  kind = Edit.all[each(0..Edit.all.size)]
  names = match kind {
    :remove_gearset => before.gearsets.map(it => it.name)
    :remove_drum => before.drums.map(it => it.name)
    else => before.links.map(it => it.name)
  }

  if names.is_empty() { return }
  name = names[seed % names.size]
  tab.click("Edit {name}")
  match kind {
    :make_shaft => tab.type("Kind", "Shaft")
    :make_one_way => tab.type("Kind", "One-way")
    else => tab.click("Remove")
  }

  after = saved(tab).unit()
  lost = names_lost(before, after, if kind is :make_shaft | :make_one_way { none } else { name })
  expect names_said(tab, before) == lost
  if after == before { return }
  expect messages(tab).size == if lost.is_empty() { 0 } else { 1 }

  wait(1m)
  tab.click("Undo")
  expect saved(tab).unit() == before and messages(tab).is_empty()
  tab.click("Redo")
  expect names_said(tab, before) == lost
}

const forward_ticks_went =
  "Forward clutch is now a shaft, so it lost its ticks in 1st, 2nd, 3rd and Manual 1st. "
    + "Undo brings them back."

test "making a clutch a shaft names the gears that lost a tick" {
  tab = start(simpson)
  open_row(tab, "Forward clutch")
  tab.type("Kind", "Shaft")
  expect messages(tab) == [forward_ticks_went] and exact_ratios(tab)[4] == "Input locked"

  tab.click("Undo")
  for gear in ["1st", "2nd", "3rd", "Manual 1st"] {
    expect tab.is_checked("Forward clutch in {gear}")
  }

  expect (exact_ratios(tab)[0], exact_ratios(tab)[4]) == ("76/31", "−31/14")

  tab.click("Edit Kickdown band")
  tab.type("Kind", "Brake")
  expect tab.is_checked("Kickdown band in 2nd") and exact_ratios(tab)[1] == "45/31"
  expect messages(tab) == [forward_ticks_went]
}

test "removing a gearset names the parts that went with it, and a bare drum says nothing" {
  tab = start(simpson)
  open_row(tab, "Rear")
  tab.click("Remove")
  said: List<Text> = [
    "That also removed Low-reverse band, Low roller, Sun shaft and Rear ring spline, and so cleared "
      + "ticks in Manual 1st and Reverse. Undo brings them back.",
  ]
  expect messages(tab) == said and exact_ratios(tab)[1] == "45/31"

  add_drum(tab)
  tab.click("Edit Drum 1")
  tab.click("Remove")
  expect not tab.is_visible("Edit Drum 1") and messages(tab) == said
}

test "a band that's made a shaft loses its one tick, and says so" {
  tab = start(simpson)
  open_row(tab, "Kickdown band")
  tab.type("Kind", "Shaft")
  expect messages(tab)
    == ["Kickdown band is now a shaft, so it lost its tick in 2nd. Undo brings it back."]
}
