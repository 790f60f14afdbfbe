import json
import test_tabs { open_blank_tab }
import ./rules/transmission { Transmission }
import ./steps {
  damaged_taxi, first_example, job_names, jobs_text, messages, three_jobs, title, truck,
  unreadable_notice, unreadable_text, van,
}

with test_tabs

test "the jobs that an earlier version hid with a damaged one come back, once" {
  tab = open_blank_tab()
  bus = Transmission { ..van, name: "Bus" }
  tab.store(:local, "jobs", jobs_text([json.encode(truck), json.encode(bus)], 1))
  tab.store(:local, "jobs.unread", three_jobs(0))
  tab.visit("/")
  expect messages(tab) == ["Brought back 1 job that earlier damage had hidden."]
  expect job_names(tab) == ["Truck", "Bus", "Van"] and title(tab) == "Bus"
  expect unreadable_notice(tab) == "1 job couldn't be read."
    and unreadable_text(tab) == damaged_taxi

  tab.click("Discard it")
  tab.reload()
  expect job_names(tab) == ["Truck", "Bus", "Van"]
    and unreadable_notice(tab) == ""
    and messages(tab) == []
}

test "a full storage doesn't cost the jobs that an earlier version hid" {
  tab = open_blank_tab()
  tab.store(:local, "jobs.unread", three_jobs(0))
  tab.set_storage_full(true)
  tab.visit("/")
  tab.set_storage_full(false)
  tab.reload()
  expect job_names(tab) == [first_example, "Van", "Truck"] and unreadable_text(tab) == damaged_taxi
}
