import json
import test_tabs
import ./rules/jobs { Jobs }
import ./steps {
  delete_open, first_example, open_job, saved, simpson, start, start_with, taxi, title, van,
}

with test_tabs

test "a deletion can be undone and redone, even of the last transmission" {
  tab = start(simpson)
  delete_open(tab)
  expect title(tab) == first_example
  delete_open(tab)
  expect title(tab) == "My transmission"
  tab.click("Undo")
  tab.press("ctrl+z")
  expect title(tab) == simpson
  tab.click("Redo")
  expect title(tab) == first_example
}

test "Undo can't erase what another tab has done since" {
  first = start(simpson)
  _ = start("Blank drawing")
  expect title(first) == "My transmission" and first.is_disabled("Undo")
}

test "Undo keeps 200 steps, and opening a job is one" {
  set_time_limit(8m)
  (presses, left_open) = each((199, 0), (200, 1))
  tab = start_with(json.encode(Jobs { units: [van, taxi], open: 0 }))
  open_job(tab, "Taxi")
  for _ in 0..presses { tab.click("1st works") }
  for _ in 0..200 { tab.click("Undo") }
  expect title(tab) == ["Van", "Taxi"][left_open] and tab.is_disabled("Undo")
  expect saved(tab) == Jobs { units: [van, taxi], open: left_open }
}
