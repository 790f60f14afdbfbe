import json
import test_tabs { BrowserTab, css }
import ./steps { damaged_taxi, first_example, job_names, jobs_text, start_with, title, truck, van }

with test_tabs

const one_job = "1 job couldn't be read."
const no_job = "What was saved couldn't be read, so none of its jobs could be opened."

fn three_jobs(open: Int) -> Text {
  jobs_text([json.encode(van), damaged_taxi, json.encode(truck)], open)
}

fn notice(tab: BrowserTab) -> Text { tab.texts(css(".alert.unreadable p")).join(" ") }

fn file_text(tab: BrowserTab) -> Text {
  tab.click("Save the unreadable text")
  tab.downloads().last()?.text() else panic("no file was saved")
}

test "the sound jobs open beside a damaged one, whose text outlasts a change and a reload" {
  tab = start_with(three_jobs(2))
  expect job_names(tab) == ["Van", "Truck"] and title(tab) == "Truck" and notice(tab) == one_job
  tab.click("1st works")
  tab.reload()
  expect job_names(tab) == ["Van", "Truck"] and title(tab) == "Truck" and notice(tab) == one_job
  expect tab.attribute("1st works", "aria-pressed") == "true"
  expect file_text(tab) == damaged_taxi and damaged_taxi.contains(`"ring":5}`)
}

test "the first sound job opens in place of a damaged one, whose text can be discarded" {
  tab = start_with(three_jobs(1))
  expect title(tab) == "Van" and notice(tab) == one_job
  tab.click("Discard it")
  tab.reload()
  expect tab.count(css(".alert")) == 0 and job_names(tab) == ["Van", "Truck"]
}

test "text that's cut off in its first job is kept exactly, and the example shows" {
  cut_off = three_jobs(0).first_bytes(300)
  tab = start_with(cut_off)
  expect job_names(tab) == [first_example] and notice(tab) == "{no_job} This is an example."
  tab.click("Manual 1st works")
  tab.reload()
  expect notice(tab) == no_job and file_text(tab) == cut_off
}
