// What's typed in one job's fields has to stay out of every other job.
import json
import test_tabs { BrowserTab, css, open_tab }
import ./rules/jobs { Jobs, Unreadable }
import ./rules/transmission { Teeth, Transmission }
import ./steps {
  add_job, delete_open, enter, exact_ratios, open_file, open_job, open_row, saved, simpson, start,
  start_with, title, van,
}

with test_tabs

// Its fields hold just what the van's do, so they can't tell the two apart. Only a mark does.
const twin = marked(van)

fn marked(take unit: Transmission) -> Transmission {
  unit.gears[0].mark = :works
  unit
}

table Field | label: Str        | typed: Str | own: Str {
  teeth     | "Front sun teeth" | "70"       | "28"
  title     | "Transmission"    | "Typed"    | "Van"
  part_name | "Name"            | "Typed"    | "Sun shaft"
  gear_name | "Name of 2nd"     | "Typed"    | "2nd"
}

// How the twin comes to be open.
type Way = menu | file | deletion | undo | redo | opened_elsewhere | swapped_elsewhere | missed_save

// The van is open, in Draw, with a part's fields showing.
fn start_before(way: Way) -> BrowserTab {
  units: List<Transmission> = if way == :undo { [twin, van] } else { [van, twin] }
  tab = start_with(json.encode(Jobs { units, open: 0 }))
  if way is :undo | :redo { delete_open(tab) }
  if way == :redo { tab.click("Undo") }
  open_row(tab, "Sun shaft")
  tab
}

fn open_twin(tab: BrowserTab, way: Way) {
  swapped = json.encode(Jobs { units: [twin, van], open: 0 })
  match way {
    :menu => for target in [css(".job-menu"), css("[role=menuitemradio][aria-checked=false]")] {
      tab.click(target)
    }
    :file => open_file(tab, json.encode(twin))
    :deletion => delete_open(tab)

    // These leave the focus in the field, as a tap does on some phones.
    :undo => tab.fire_event("Undo", "click")
    :redo => tab.fire_event("Redo", "click")
    :opened_elsewhere =>
      tab.store(:local, "jobs", json.encode(Jobs { units: [van, twin], open: 1 }))
    :swapped_elsewhere => tab.store(:local, "jobs", swapped)
    :missed_save => {
      tab.store(:local, "jobs", swapped, is_heard: false)
      tab.fire_event("Add gear", "click")
    }
  }
}

test "what's typed in any field stays out of the next job, however that comes to be open" {
  (field, way) = (Field.all[each(0..Field.all.size)], Way.all[each(0..Way.all.size)])
  tab = start_before(way)
  tab.type(field.label, field.typed)
  if field == :teeth { tab.press("enter") }
  open_twin(tab, way)
  opened = saved(tab)
  expect opened.unit().gears == twin.gears and tab.count(css(".gearset .danger")) == 0

  // A file's job is given a name that no other has.
  expect tab.value(field.label) == if field == :title { opened.unit().name } else { field.own }
  tab.press_in(field.label, "enter")
  expect saved(tab) == opened
}

test "what's typed stays out of the blank drawing that replaces the last job" {
  tab = start_with(json.encode(Jobs { units: [jobs.blank()], open: 0 }))
  sun = tab.value("P1 sun teeth")
  tab.type("P1 sun teeth", "200")
  delete_open(tab)
  expect tab.value("P1 sun teeth") == sun and tab.count(css(".gearset .danger")) == 0
}

test "what's typed stays out of a job that turns out to be open when unreadable text is discarded" {
  unreadable: List<Unreadable> = [Unreadable { text: "?", extent: :one_job }]
  tab = start_with(json.encode(Jobs { units: [van, twin], open: 0, unreadable }))
  enter(tab, "Front sun teeth", "70")
  newer = json.encode(Jobs { units: [twin], open: 0, unreadable })
  tab.store(:local, "jobs", newer, is_heard: false)
  tab.click("Discard it")
  expect tab.attribute("1st works", "aria-pressed") == "true"
  expect tab.value("Front sun teeth") == "28"
}

test "a sun goes on waiting for its ring through whatever is done in its own job" {
  tab = start_before(:menu)
  enter(tab, "Front sun teeth", "80")
  for name in ["Add gear", "Undo", "Redo"] { tab.click(name) }
  enter(tab, "Transmission", "Bus")
  open_job(tab, "Bus")
  enter(tab, "Front ring teeth", "120")
  expect exact_ratios(tab)[1] == "5/3"
}

// What the Front gearset's fields show, and whether that's refused.
fn front_fields(tab: BrowserTab) -> (Text, Text, Bool) {
  (
    tab.value("Front sun teeth"),
    tab.value("Front ring teeth"),
    tab.count(css(".gearset .danger")) > 0,
  )
}

// Adds two 3-speeds, has 70 refused for the first one's sun, and deletes that job.
fn delete_after_refusal() -> BrowserTab {
  tab = start(simpson)
  add_job(tab, simpson)
  open_job(tab, simpson)
  enter(tab, "Front sun teeth", "70")
  expect front_fields(tab) == ("70", "62", true)
  delete_open(tab)
  tab
}

test "a deleted job's refused count doesn't get into the next job" {
  tab = delete_after_refusal()
  expect title(tab) == "{simpson} 2" and front_fields(tab) == ("28", "62", false)
  enter(tab, "Front ring teeth", "80")
  expect exact_ratios(tab)[0] == "17/8"
  tab.reload()
  expect exact_ratios(tab)[0] == "17/8" and front_fields(tab) == ("28", "80", false)
}

test "a refused count doesn't get into the deleted job that Undo brings back" {
  tab = delete_after_refusal()
  enter(tab, "Front sun teeth", "75")
  tab.click("Undo")
  expect title(tab) == simpson and front_fields(tab) == ("28", "62", false)
  open_job(tab, "{simpson} 2")
  expect front_fields(tab) == ("28", "62", false)
}

test "another tab's save drops a refused count, though the same job is still open" {
  tab = start_with(json.encode(Jobs { units: [van], open: 0 }))
  enter(tab, "Front sun teeth", "70")
  expect front_fields(tab) == ("70", "62", true)
  open_tab("/").click("1st works")
  expect front_fields(tab) == ("28", "62", false)
  enter(tab, "Front ring teeth", "80")
  expect saved(tab).unit().gearsets[0].teeth == Teeth { sun: 28, ring: 80 }
  expect title(tab) == "Van" and exact_ratios(tab)[0] == "17/8"
}
