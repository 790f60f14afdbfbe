import test_tabs { BrowserTab, css, open_tab }
import ../steps {
  add_job, delete_open, enter, exact_ratios, open_job, ratios, shift, simpson, start, title,
}

with test_tabs

test "new tooth counts give new ratios, and Undo puts both back" {
  tab = open_tab("/")
  enter(tab, "Front sun teeth", "35")
  expect ratios(tab)[0] == "3.000 : 1" and tab.is_visible(css(".diagram text", text: "Sun 35"))
  tab.click("Undo")
  expect ratios(tab)[0] == "3.059 : 1" and tab.value("Front sun teeth") == "34"
}

test "a count that can't be right isn't used" {
  tab = open_tab("/")
  enter(tab, "Front sun teeth", each("", "0", "9", "-34", "34.5", "70", "201"))
  expect tab.has_text(css(".gearset .danger"), "Still using 34 and 70.")
  expect ratios(tab)[0] == "3.059 : 1"
}

test "a sun that's too large for its ring waits for the ring to be entered" {
  tab = open_tab("/")
  enter(tab, "Front sun teeth", "80")
  enter(tab, "Front ring teeth", "120")
  expect ratios(tab)[0] == "2.500 : 1" and tab.count(css(".gearset .danger")) == 0
}

test "double planets turn a reduction into a reverse" {
  tab = open_tab("/")
  tab.type("Front planets", "Double planets")

  // First's one-ways can't hold the reversed load, but manual first's clutch and brake can.
  expect tab.texts(css(".readout strong")) == ["Output free"]
  shift(tab, "Manual 1st")
  expect tab.texts(css(".readout strong")) == ["−18/17"]
}

test "the picture of a gearset turns at the solved speeds" {
  tab = open_tab("/")
  enter(tab, "Rear sun teeth", "39")
  shift(tab, "Reverse")
  rear = ".gearset:nth-child(2)"
  for (member, time) in [
    ("sun:not(.backward)", "10s"), ("ring.backward", "20s"), ("carrier", " 0s"),
  ] {
    expect tab.attribute(css("{rear} .{member}"), "style")?.contains(time) == true
  }

  expect tab.count(css("{rear} .carrier .holding")) == 1
  expect tab.count(css("{rear} .planet.backward")) == 4

  // In direct drive a gearset turns as one piece, so its planets stand still on their pins.
  shift(tab, "3rd")
  expect tab.count(css(".planet[style*=' 0s']")) == 8
}

// What the Front gearset's fields show, and whether that's refused.
fn front_fields(tab: BrowserTab) -> (Text, Text, Bool) {
  (
    tab.value("Front sun teeth"),
    tab.value("Front ring teeth"),
    tab.count(css(".gearset .danger")) > 0,
  )
}

// Adds two 3-speeds, has 70 refused for the first one's sun, and deletes that job.
fn delete_after_refusal() -> BrowserTab {
  tab = start(simpson)
  add_job(tab, simpson)
  open_job(tab, simpson)
  enter(tab, "Front sun teeth", "70")
  expect front_fields(tab) == ("70", "62", true)
  delete_open(tab)
  tab
}

test "a deleted job's refused count doesn't get into the next job" {
  tab = delete_after_refusal()
  expect title(tab) == "{simpson} 2" and front_fields(tab) == ("28", "62", false)
  enter(tab, "Front ring teeth", "80")
  expect exact_ratios(tab)[0] == "17/8"
  tab.reload()
  expect exact_ratios(tab)[0] == "17/8" and front_fields(tab) == ("28", "80", false)
}

test "nor does the next job's get into the one that Undo brings back" {
  tab = delete_after_refusal()
  enter(tab, "Front sun teeth", "75")
  tab.click("Undo")
  expect title(tab) == simpson and front_fields(tab) == ("28", "62", false)
  open_job(tab, "{simpson} 2")
  expect front_fields(tab) == ("28", "62", false)
}
