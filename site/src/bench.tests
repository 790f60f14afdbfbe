import json
import test_tabs { BrowserTab, css, open_tab }
import ./steps {
  add_job, choose_delete, delete_open, first_example, job_names, open_job, ratios, saved, simpson,
  start, start_with, taxi, title, truck, van,
}

with test_tabs

test "a new transmission is kept beside the old one, and both outlast a reload" {
  tab = start(simpson)
  tab.reload()
  expect title(tab) == simpson and ratios(tab)[0] == "2.452 : 1"
  open_job(tab, first_example)
  expect ratios(tab)[0] == "3.059 : 1"
}

test "a second copy of an example gets a name of its own" {
  expect title(start(first_example)) == "{first_example} 2"
}

test "a deletion can be undone and redone, even of the last transmission" {
  tab = start(simpson)
  delete_open(tab)
  expect title(tab) == first_example
  delete_open(tab)
  expect title(tab) == "My transmission"
  tab.click("Undo")
  tab.press("ctrl+z")
  expect title(tab) == simpson
  tab.click("Redo")
  expect title(tab) == first_example
}

test "Undo can't erase what another tab has done since" {
  first = start(simpson)
  _ = start("Blank drawing")
  expect title(first) == "My transmission" and first.is_disabled("Undo")
}

test "saved text that can't be read is reported" {
  tab = open_tab("/")
  tab.store(:local, "jobs", `{"units":[],"open":0}`)
  tab.reload()
  expect tab.has_text(css(".alert"), "couldn't be read") and title(tab) == first_example

  // Work can go on, and the old text is set aside.
  tab.click("Manual 1st works")
  expect saved(tab).unit().gears[4].mark == :works
  tab.click("Save the unreadable text")
  expect tab.downloads()[0].text() == `{"units":[],"open":0}`
}

test "the page goes on working when the browser's storage is full" {
  tab = open_tab("/")
  tab.set_storage_full(true)
  delete_open(tab)
  expect title(tab) == "My transmission"
}

test "jobs that an earlier version saved still open, though one has a blank title" {
  tab = open_tab("/")
  tab.store(
    :local,
    "jobs",
    `{"units":[{"name":"Van","gearsets":[]},{"name":"","gearsets":[]}],"open":1}`,
  )
  tab.reload()
  expect tab.count(css(".alert")) == 0 and title(tab) == "Unnamed"
  delete_open(tab)
  tab.reload()
  expect title(tab) == "Van"
}

test "deleting a transmission keeps those that were added after it" {
  tab = start(simpson)
  open_job(tab, first_example)
  delete_open(tab)
  tab.reload()
  expect title(tab) == simpson
}

test "a tab that missed another's save doesn't erase the job that it added" {
  tab = start(simpson)
  newer = json.encode(Jobs { units: examples.all(), open: 3 })
  tab.hide()
  tab.store(:local, "jobs", newer, is_heard: false)
  tab.show()
  tab.click("2nd works")
  tab.reload()
  expect job_names(tab) == examples.all().map(it => it.name)
}

type Write = mark | add | open | delete | undo | redo

fn try_to(tab: BrowserTab, write: Write) {
  match write {
    :mark => tab.click("2nd works")
    :add => add_job(tab, "Blank drawing")
    :open => open_job(tab, first_example)
    :delete => delete_open(tab)
    :undo => tab.click("Undo")
    :redo => tab.click("Redo")
  }
}

test "whatever a tab that's behind tries to save, it catches up and says so instead" {
  tab = start(simpson)
  for name in ["1st slips", "Undo"] { tab.click(name) }
  newer = Jobs { units: examples.all(), open: 3 }
  tab.store(:local, "jobs", json.encode(newer), is_heard: false)
  try_to(tab, Write.all[each(0..Write.all.size)])
  expect saved(tab) == newer and title(tab) == newer.unit().name
  expect tab.is_visible(
    "Another tab has changed your work, so that wasn't done. This is the latest."
  )
  expect not tab.has_text(css("body"), "Deleted")
  expect tab.is_disabled("Undo") and tab.is_disabled("Redo")

  tab.click("Road test")
  tab.click("8th slips")
  expect saved(tab) == newer.changed(:mark(7, :slips))
}

test "changes that found the storage full are kept, and saved once there's room" {
  tab = start(simpson)
  tab.set_storage_full(true)
  for name in ["1st works", "2nd slips", "3rd slips", "Undo"] { tab.click(name) }
  tab.set_storage_full(false)
  tab.click("Reverse works")
  expect saved(tab).unit().gears.map(it => it.mark)
    == [:works, :slips, :untested, :untested, :works, :untested]
}

fn van_and_truck() -> BrowserTab {
  start_with(json.encode(Jobs { units: [van, truck], open: 0 }))
}

test "a job is deleted only once he agrees, and Undo brings it back" {
  tab = van_and_truck()
  tab.click("2nd slips")
  choose_delete(tab)
  expect tab.has_text(css("dialog"), "Delete Van?") and tab.is_focused("Cancel")
  expect tab.has_text(css("dialog"), "Undo can't bring it back after a reload.")
  tab.press("escape")
  tab.reload()
  expect job_names(tab) == ["Van", "Truck"] and title(tab) == "Van"

  delete_open(tab)
  expect job_names(tab) == ["Truck"]
  tab.click("Undo")
  expect job_names(tab) == ["Van", "Truck"] and title(tab) == "Van"
  expect tab.attribute("2nd slips", "aria-pressed") == "true"
}

test "agreeing to delete Van doesn't delete the Truck that another tab has opened" {
  tab = van_and_truck()
  choose_delete(tab)
  open_job(open_tab("/"), "Truck")
  tab.click(each("Delete", "Cancel"))
  tab.reload()
  expect job_names(tab) == ["Van", "Truck"]
}

test "whatever is saved while the question shows, no job goes but the one that it named" {
  tab = van_and_truck()
  choose_delete(tab)
  namesake = Transmission { ..truck, name: "Van" }
  units: List<Transmission> = each([van, truck], [truck, van], [truck], [namesake, van, truck])
  newer = Jobs { units, open: each(0..units.size) }
  tab.store(:local, "jobs", json.encode(newer), is_heard: each(true, false))
  answer = each("Delete", "Cancel")
  tab.click(answer)

  is_as_asked = newer == Jobs { units: [van, truck], open: 0 }
  expect saved(tab)
    == if is_as_asked and answer == "Delete" { Jobs { units: [truck], open: 0 } } else { newer }
  expect tab.has_text(css("body"), "that wasn't done") == (answer == "Delete" and not is_as_asked)
}

test "Cancel and Escape change nothing, and nor does Undo's key behind the question" {
  tab = van_and_truck()
  tab.click("2nd slips")
  before = saved(tab)
  choose_delete(tab)
  tab.press("ctrl+z")
  tab.press(each("enter", "escape"))
  expect tab.count(css("dialog")) == 0 and saved(tab) == before and tab.is_enabled("Undo")
}

test "Undo keeps 200 steps, and opening a job is one" {
  set_time_limit(8m)
  (presses, left_open) = each((199, 0), (200, 1))
  tab = start_with(json.encode(Jobs { units: [van, taxi], open: 0 }))
  open_job(tab, "Taxi")
  for _ in 0..presses { tab.click("1st works") }
  for _ in 0..200 { tab.click("Undo") }
  expect title(tab) == ["Van", "Taxi"][left_open] and tab.is_disabled("Undo")
  expect saved(tab) == Jobs { units: [van, taxi], open: left_open }
}
