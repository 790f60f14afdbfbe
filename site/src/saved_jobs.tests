import json
import test_tabs { BrowserTab, css, open_tab }
import ./rules/examples
import ./rules/jobs { Jobs }
import ./steps {
  add_job, delete_open, first_example, job_names, open_job, saved, simpson, start, title,
}

with test_tabs

test "the page goes on working when the browser's storage is full" {
  tab = open_tab("/")
  tab.set_storage_full(true)
  delete_open(tab)
  expect title(tab) == "My transmission"
}

test "changes that found the storage full are kept, and saved once there's room" {
  tab = start(simpson)
  tab.set_storage_full(true)
  for name in ["1st works", "2nd slips", "3rd slips", "Undo"] { tab.click(name) }
  tab.set_storage_full(false)
  tab.click("Reverse works")
  expect saved(tab).unit().gears.map(it => it.mark)
    == [:works, :slips, :untested, :untested, :works, :untested]
}

test "jobs that an earlier version saved still open, though one has a blank title" {
  tab = open_tab("/")
  tab.store(
    :local,
    "jobs",
    `{"units":[{"name":"Van","gearsets":[]},{"name":"","gearsets":[]}],"open":1}`,
  )
  tab.reload()
  expect tab.count(css(".alert")) == 0 and title(tab) == "Unnamed"
  delete_open(tab)
  tab.reload()
  expect title(tab) == "Van"
}

test "a tab that missed another's save doesn't erase the job that it added" {
  tab = start(simpson)
  newer = json.encode(Jobs { units: examples.all(), open: 3 })
  tab.hide()
  tab.store(:local, "jobs", newer, is_heard: false)
  tab.show()
  tab.click("2nd works")
  tab.reload()
  expect job_names(tab) == examples.all().map(it => it.name)
}

type Write = mark | add | open | delete | undo | redo

fn try_to(tab: BrowserTab, write: Write) {
  match write {
    :mark => tab.click("2nd works")
    :add => add_job(tab, "Blank drawing")
    :open => open_job(tab, first_example)
    :delete => delete_open(tab)
    :undo => tab.click("Undo")
    :redo => tab.click("Redo")
  }
}

test "whatever a tab that's behind tries to save, it catches up and says so instead" {
  tab = start(simpson)
  for name in ["1st slips", "Undo"] { tab.click(name) }
  newer = Jobs { units: examples.all(), open: 3 }
  tab.store(:local, "jobs", json.encode(newer), is_heard: false)
  try_to(tab, Write.all[each(0..Write.all.size)])
  expect saved(tab) == newer and title(tab) == newer.unit().name
  expect tab.is_visible(
    "Another tab has changed your work, so that wasn't done. This is the latest."
  )
  expect not tab.has_text(css("body"), "Deleted")
  expect tab.is_disabled("Undo") and tab.is_disabled("Redo")

  tab.click("Road test")
  tab.click("8th slips")
  expect saved(tab) == newer.changed(:mark(7, :slips))
}
