import json
import test_tabs { css, open_blank_tab, open_tab }
import ./rules/jobs
import ./rules/transmission { Transmission }
import ./steps {
  damaged_taxi, first_example, job_names, jobs_text, saved, start_with, taxi, three_jobs, title,
  truck, unreadable_notice, unreadable_text, van,
}

with test_tabs

const one_job = "1 job couldn't be read."
const no_job = "What was saved couldn't be read, so none of its jobs could be opened."

test "the sound jobs open beside a damaged one, whose text outlasts a change and a reload" {
  tab = start_with(three_jobs(2))
  expect job_names(tab) == ["Van", "Truck"]
    and title(tab) == "Truck"
    and unreadable_notice(tab) == one_job
  tab.click("1st works")
  tab.reload()
  expect job_names(tab) == ["Van", "Truck"]
    and title(tab) == "Truck"
    and unreadable_notice(tab) == one_job
  expect tab.attribute("1st works", "aria-pressed") == "true"
  expect unreadable_text(tab) == damaged_taxi and damaged_taxi.contains(`"ring":5}`)
}

test "the first sound job opens in place of a damaged one, whose text can be discarded" {
  tab = start_with(three_jobs(1))
  expect title(tab) == "Van" and unreadable_notice(tab) == one_job
  tab.click("Discard it")
  tab.reload()
  expect tab.count(css(".alert")) == 0 and job_names(tab) == ["Van", "Truck"]
}

test "text that's cut off in its first job is kept exactly, and the example shows" {
  cut_off = three_jobs(0).first_bytes(300)
  tab = start_with(cut_off)
  expect job_names(tab) == [first_example]
    and unreadable_notice(tab) == "{no_job} This is an example."
  tab.click("Manual 1st works")
  tab.reload()
  expect unreadable_notice(tab) == no_job and unreadable_text(tab) == cut_off
}

test "text that's cut off in its last job opens the others, and is kept exactly" {
  whole = jobs_text([json.encode(van), json.encode(taxi)], 1)
  cut_off = whole.first_bytes(whole.size - 200)
  tab = start_with(cut_off)
  tab.click("1st works")
  tab.reload()
  expect job_names(tab) == ["Van"] and unreadable_text(tab) == cut_off
  expect unreadable_notice(tab)
    == "{one_job} The saved text was broken, so other jobs may be missing."
}

test "unreadable text is read from the keys that it has always been saved under" {
  tab = open_blank_tab()
  tab.store(:local, "damaged", `[{"text":"Bus","extent":{"at_least":2}}]`)
  carried = `"unread":[{"text":"Taxi","extent":"one_job"}]`
  tab.store(:local, "jobs", "\{\"units\":[{json.encode(van)}],\"open\":0,{carried}}")
  tab.visit("/")
  expect unreadable_notice(tab).starts_with("3 jobs couldn't be read.")
    and unreadable_text(tab) == "Bus\nTaxi"
  expect tab.stored(:local, "jobs")?.ends_with(`"open":0,"unread":[]}`) == true
  expect tab.stored(:local, "damaged")
    == `[{"text":"Bus","extent":{"at_least":2}},{"text":"Taxi","extent":"one_job"}]`
}

type Harm = no_harm | too_few_teeth | loose_tick | not_json

fn harmed(unit: Transmission, harm: Harm) -> Text {
  text = json.encode(unit)
  match harm {
    :no_harm => text
    :too_few_teeth => text.replace(`"ring":72`, `"ring":5`)
    :loose_tick => text.replace(`"applied":[]`, `"applied":[3]`)
    :not_json => text.replace(`"gears":[`, `"gears":["{`)
  }
}

test "whichever jobs are harmed, the rest open, and no harmed text goes at later damage" {
  set_time_limit(3m)
  units = ["Van", "Taxi", "Truck"].map(name => Transmission { ..jobs.blank(), name })
  harms = units.map(_ => Harm.all[each(0..Harm.all.size)])
  texts = [0, 1, 2].map(at => harmed(units[at], harms[at]))
  open = each(1, 2)
  tab = start_with(jobs_text(texts, open))

  sound = [0, 1, 2].filter(at => harms[at] == :no_harm).map(at => units[at].name)
  names = if sound.is_empty() { [first_example] } else { sound }
  expect job_names(tab) == names
  expect title(tab) == if harms[open] == :no_harm { units[open].name } else { names[0] }
  if sound.size == 3 {
    expect unreadable_notice(tab) == ""
  } else if sound.is_empty() and harms.has(:not_json) {
    expect unreadable_notice(tab).starts_with(no_job)
  } else {
    expect unreadable_notice(tab)
      .starts_with("{(3 - sound.size).with_noun("job", "jobs")} couldn't be read.")
  }

  // Nothing has been clicked, and now all that's saved is replaced.
  tab.store(:local, "jobs", "gibberish", is_heard: false)
  tab.reload()
  kept = unreadable_text(tab)
  expect kept.ends_with("gibberish")
  for at, text in texts { expect harms[at] == :no_harm or kept.count(text) == 1 }
}

test "later damage adds to the count and the text, once, however many tabs find it" {
  tab = start_with(three_jobs(0))
  other = open_tab("/")
  bus = damaged_taxi.replace("Taxi", "Bus")
  tab.store(:local, "jobs", jobs_text([bus, json.encode(truck)], 0))
  other.reload()
  for each_tab in [tab, other] {
    expect unreadable_notice(each_tab) == "2 jobs couldn't be read." and title(each_tab) == "Truck"
    expect unreadable_text(each_tab) == "{damaged_taxi}\n{bus}"
  }

  other.click("Discard it")
  expect unreadable_notice(tab) == ""
}

test "a tab that hasn't heard of the damage doesn't save over it" {
  tab = start_with(jobs_text([json.encode(van), json.encode(truck)], 1))
  tab.store(:local, "jobs", three_jobs(each(0, 2)), is_heard: false)
  tab.click("1st works")
  tab.reload()
  expect job_names(tab) == ["Van", "Truck"] and unreadable_text(tab) == damaged_taxi
}

test "Discard leaves the text that this tab hasn't shown" {
  tab = start_with(three_jobs(0))
  newer = [damaged_taxi, "newer"].map(text => Unreadable { text, extent: :one_job })
  tab.store(:local, "damaged", json.encode(newer), is_heard: false)
  tab.click("Discard it")
  expect unreadable_text(tab) == "newer"
}

test "Undo and Redo neither take the notice away nor bring it back" {
  tab = start_with(three_jobs(0))
  expect tab.is_disabled("Undo")
  for name in ["1st works", "Undo"] { tab.click(name) }
  expect unreadable_notice(tab) == one_job
  for name in ["Discard it", "Redo", "Undo"] { tab.click(name) }
  tab.reload()
  expect unreadable_notice(tab) == ""
}

test "work goes on in a full storage, and the text is kept once there's room" {
  tab = open_blank_tab()
  tab.store(:local, "jobs", three_jobs(0))
  tab.set_storage_full(true)
  tab.visit("/")
  tab.click("1st works")
  expect unreadable_notice(tab) == one_job and tab.stored(:local, "jobs") == three_jobs(0)
  tab.set_storage_full(false)
  tab.click("2nd works")
  expect tab.stored(:local, "damaged") is not none
  tab.reload()
  expect unreadable_notice(tab) == one_job and unreadable_text(tab) == damaged_taxi
  expect tab.attribute("1st works", "aria-pressed") == "true"

  tab.click("Discard it")
  expect tab.stored_keys(:local).all(key => tab.stored(:local, key)?.contains("Taxi") == false)
}

test "the kept text is still offered if it's damaged in its turn" {
  tab = start_with(three_jobs(0))
  broken = (tab.stored(:local, "damaged") else "").first_bytes(200)
  tab.store(:local, "damaged", broken)
  tab.reload()
  expect broken.contains("Taxi") and unreadable_text(tab) == broken
}

test "Undo can't erase a save that this tab caught up with by discarding" {
  tab = start_with(three_jobs(0))
  tab.click("1st works")
  newer = jobs_text([van, truck, jobs.blank()].map(unit => json.encode(unit)), 0)
  tab.store(:local, "jobs", newer, is_heard: false)
  tab.click("Discard it")
  tab.press("ctrl+z")
  tab.reload()
  expect job_names(tab) == ["Van", "Truck", "My transmission"]
}

test "saved text that can't be read is reported" {
  tab = open_tab("/")
  tab.store(:local, "jobs", `{"units":[],"open":0}`)
  tab.reload()
  expect tab.has_text(css(".alert"), "couldn't be read") and title(tab) == first_example

  // Work can go on, and the old text is set aside.
  tab.click("Manual 1st works")
  expect saved(tab).unit().gears[4].mark == :works
  tab.click("Save the unreadable text")
  expect tab.downloads()[0].text() == `{"units":[],"open":0}`
}
