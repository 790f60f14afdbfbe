import json
import test_tabs { BrowserTab, css }
import ./rules/jobs
import ./rules/transmission { Transmission }
import ./steps { damaged_taxi, first_example, job_names, jobs_text, start_with, title, truck, van }

with test_tabs

const one_job = "1 job couldn't be read."
const no_job = "What was saved couldn't be read, so none of its jobs could be opened."

fn three_jobs(open: Int) -> Text {
  jobs_text([json.encode(van), damaged_taxi, json.encode(truck)], open)
}

fn notice(tab: BrowserTab) -> Text { tab.texts(css(".alert.unreadable p")).join(" ") }

fn file_text(tab: BrowserTab) -> Text {
  tab.click("Save the unreadable text")
  tab.downloads().last()?.text() else panic("no file was saved")
}

test "the sound jobs open beside a damaged one, whose text outlasts a change and a reload" {
  tab = start_with(three_jobs(2))
  expect job_names(tab) == ["Van", "Truck"] and title(tab) == "Truck" and notice(tab) == one_job
  tab.click("1st works")
  tab.reload()
  expect job_names(tab) == ["Van", "Truck"] and title(tab) == "Truck" and notice(tab) == one_job
  expect tab.attribute("1st works", "aria-pressed") == "true"
  expect file_text(tab) == damaged_taxi and damaged_taxi.contains(`"ring":5}`)
}

test "the first sound job opens in place of a damaged one, whose text can be discarded" {
  tab = start_with(three_jobs(1))
  expect title(tab) == "Van" and notice(tab) == one_job
  tab.click("Discard it")
  tab.reload()
  expect tab.count(css(".alert")) == 0 and job_names(tab) == ["Van", "Truck"]
}

test "text that's cut off in its first job is kept exactly, and the example shows" {
  cut_off = three_jobs(0).first_bytes(300)
  tab = start_with(cut_off)
  expect job_names(tab) == [first_example] and notice(tab) == "{no_job} This is an example."
  tab.click("Manual 1st works")
  tab.reload()
  expect notice(tab) == no_job and file_text(tab) == cut_off
}

type Harm = no_harm | too_few_teeth | loose_tick | not_json

fn harmed(unit: Transmission, harm: Harm) -> Text {
  text = json.encode(unit)
  match harm {
    :no_harm => text
    :too_few_teeth => text.replace(`"ring":72`, `"ring":5`)
    :loose_tick => text.replace(`"applied":[]`, `"applied":[3]`)
    :not_json => text.replace(`"gears":[`, `"gears":["{`)
  }
}

test "whichever jobs are harmed, the rest open, and no harmed text goes at later damage" {
  set_time_limit(3m)
  units = ["Van", "Taxi", "Truck"].map(name => Transmission { ..jobs.blank(), name })
  harms = units.map(_ => Harm.all[each(0..Harm.all.size)])
  texts = [0, 1, 2].map(at => harmed(units[at], harms[at]))
  open = each(1, 2)
  tab = start_with(jobs_text(texts, open))

  sound = [0, 1, 2].filter(at => harms[at] == :no_harm).map(at => units[at].name)
  names = if sound.is_empty() { [first_example] } else { sound }
  expect job_names(tab) == names
  expect title(tab) == if harms[open] == :no_harm { units[open].name } else { names[0] }
  if sound.size == 3 {
    expect notice(tab) == ""
  } else if sound.is_empty() and harms.has(:not_json) {
    expect notice(tab).starts_with(no_job)
  } else {
    expect notice(tab).starts_with("{(3 - sound.size).with_noun("job", "jobs")} couldn't be read.")
  }

  // Nothing has been clicked, and now all that's saved is replaced.
  tab.store(:local, "jobs", "gibberish", is_heard: false)
  tab.reload()
  kept = file_text(tab)
  expect kept.ends_with("gibberish")
  for at, text in texts { expect harms[at] == :no_harm or kept.count(text) == 1 }
}
