import json
import test_tabs { BrowserTab, css, open_tab }
import ./rules/jobs { Jobs }
import ./rules/transmission { Transmission }
import ./steps {
  choose_delete, delete_open, first_example, job_names, open_job, saved, simpson, start, start_with,
  title, truck, van,
}

with test_tabs

test "deleting a transmission keeps those that were added after it" {
  tab = start(simpson)
  open_job(tab, first_example)
  delete_open(tab)
  tab.reload()
  expect title(tab) == simpson
}

fn van_and_truck() -> BrowserTab {
  start_with(json.encode(Jobs { units: [van, truck], open: 0 }))
}

test "a job is deleted only once he agrees, and Undo brings it back" {
  tab = van_and_truck()
  tab.click("2nd slips")
  choose_delete(tab)
  expect tab.has_text(css("dialog"), "Delete Van?") and tab.is_focused("Cancel")
  expect tab.has_text(css("dialog"), "Undo can't bring it back after a reload.")
  tab.press("escape")
  tab.reload()
  expect job_names(tab) == ["Van", "Truck"] and title(tab) == "Van"

  delete_open(tab)
  expect job_names(tab) == ["Truck"]
  tab.click("Undo")
  expect job_names(tab) == ["Van", "Truck"] and title(tab) == "Van"
  expect tab.attribute("2nd slips", "aria-pressed") == "true"
}

test "agreeing to delete Van doesn't delete the Truck that another tab has opened" {
  tab = van_and_truck()
  choose_delete(tab)
  open_job(open_tab("/"), "Truck")
  tab.click(each("Delete", "Cancel"))
  tab.reload()
  expect job_names(tab) == ["Van", "Truck"]
}

test "whatever is saved while the question shows, no job goes but the one that it named" {
  tab = van_and_truck()
  choose_delete(tab)
  namesake = Transmission { ..truck, name: "Van" }
  units: List<Transmission> = each([van, truck], [truck, van], [truck], [namesake, van, truck])
  newer = Jobs { units, open: each(0..units.size) }
  tab.store(:local, "jobs", json.encode(newer), is_heard: each(true, false))
  answer = each("Delete", "Cancel")
  tab.click(answer)

  is_as_asked = newer == Jobs { units: [van, truck], open: 0 }
  expect saved(tab)
    == if is_as_asked and answer == "Delete" { Jobs { units: [truck], open: 0 } } else { newer }
  expect tab.has_text(css("body"), "that wasn't done") == (answer == "Delete" and not is_as_asked)
}

test "Cancel and Escape change nothing, and nor does Undo's key behind the question" {
  tab = van_and_truck()
  tab.click("2nd slips")
  before = saved(tab)
  choose_delete(tab)
  tab.press("ctrl+z")
  tab.press(each("enter", "escape"))
  expect tab.count(css("dialog")) == 0 and saved(tab) == before and tab.is_enabled("Undo")
}
