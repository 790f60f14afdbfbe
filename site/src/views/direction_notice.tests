import test_tabs { BrowserTab, css }
import ../steps {
  direct, draw, exact_ratios, jobs_text, messages, open_file, saved, start, start_with, suspects,
}

with test_tabs

// Just as the page saved it before one-ways had directions. The roller is ticked in Reverse too.
const old_job = `{"name":"Simpson 3-speed (727 type)","gearsets":[`
  + `{"id":0,"name":"Front","teeth":{"sun":28,"ring":62},"planets":"single"},`
  + `{"id":1,"name":"Rear","teeth":{"sun":28,"ring":62},"planets":"single"}],"drums":[],"links":[`
  + `{"id":0,"name":"Forward clutch","kind":"clutch","from":"input","to":{"member":[0,"ring"]}},`
  + `{"id":1,"name":"Direct clutch","kind":"clutch","from":"input","to":{"member":[0,"sun"]}},`
  + `{"id":2,"name":"Kickdown band","kind":"band","from":{"member":[0,"sun"]},"to":"case"},`
  + `{"id":3,"name":"Low-reverse band","kind":"band","from":{"member":[1,"carrier"]},"to":"case"},`
  + `{"id":4,"name":"Low roller","kind":"one_way","from":{"member":[1,"carrier"]},"to":"case"},`
  + `{"id":5,"name":"Sun shaft","kind":"shaft","from":{"member":[0,"sun"]},`
  + `"to":{"member":[1,"sun"]}},`
  + `{"id":6,"name":"Front carrier spline","kind":"shaft","from":{"member":[0,"carrier"]},`
  + `"to":"output"},`
  + `{"id":7,"name":"Rear ring spline","kind":"shaft","from":{"member":[1,"ring"]},"to":"output"}],`
  + `"gears":[{"id":0,"name":"1st","applied":[0,4],"mark":"works"},`
  + `{"id":1,"name":"2nd","applied":[0,2],"mark":"untested"},`
  + `{"id":2,"name":"3rd","applied":[0,1],"mark":"works"},`
  + `{"id":3,"name":"Manual 1st","applied":[0,3,4],"mark":"untested"},`
  + `{"id":4,"name":"Reverse","applied":[1,3,4],"mark":"slips"},`
  + `{"id":5,"name":"Neutral","applied":[],"mark":"untested"}]}`

fn notice(tab: BrowserTab) -> Text { tab.texts(css(".undirected p")).join(" ") }

test "an old job opens as it did, until its roller is given a direction" {
  tab = start_with(jobs_text([old_job], 0))
  expect exact_ratios(tab) == ["76/31", "45/31", "1", "76/31", "−31/14", "Output free"]
  expect suspects(tab) == ["Direct clutch"] and tab.is_visible("Worn, not failed")
  expect notice(tab).starts_with("Low roller has no direction")
  expect not tab.is_visible("Engine braking")
  before = saved(tab)

  tab.click("Give Low roller a direction")
  expect tab.is_focused("Direction")
  tab.type("Direction", "Rear carrier may run ahead of Case")
  expect messages(tab) == [
    "Low roller now has a direction, so it lost its ticks in 1st, Manual 1st and Reverse. "
      + "Undo brings them back.",
  ]
  expect notice(tab) == "" and not tab.is_visible("Low roller in 1st")
  tab.click("Road test")
  expect suspects(tab) == ["Low-reverse band", "Direct clutch"]
  expect tab.texts(css(".suspects .badge")) == ["Fits every slip", "Worn, not failed"]

  tab.click("Undo")
  expect saved(tab) == before and notice(tab) != "" and tab.is_checked("Low roller in Reverse")
}

test "an old file opens as it did" {
  tab = start("Blank drawing")
  open_file(tab, old_job)
  tab.click("Road test")
  expect suspects(tab) == ["Direct clutch"] and tab.is_checked("Low roller in Reverse")
}

test "a new one-way has no direction, and a fifth direction is refused" {
  tab = start("Blank drawing")
  for number in 1..=5 {
    draw(tab, "One-way", "Input", "Output")
    expect notice(tab).starts_with("One-way {number} has no direction")
    direct(tab, "One-way {number}", "Output may run ahead of Input")
  }

  expect messages(tab) == ["Only 4 one-ways in a drawing can have a direction."]
  expect tab.value("Direction") == "none" and exact_ratios(tab) == ["1"]
  expect tab.count(css(".chart .dot")) == 4 and tab.count(css(".chart [type=checkbox]")) == 1
}

test "the diagram shows the direction, which is forgotten when the one-way becomes a band" {
  tab = start_with(jobs_text([old_job], 0))
  symbol = css(".element[aria-label='Low roller'] path")
  var shapes = Set.of([tab.attribute(symbol, "d")])
  for direction in ["Case may run ahead of Rear carrier", "Rear carrier may run ahead of Case"] {
    direct(tab, "Low roller", direction)
    shapes.add(tab.attribute(symbol, "d"))
  }

  expect shapes.size == 3
  for kind in ["Band", "One-way"] { tab.type("Kind", kind) }
  expect tab.value("Direction") == "none" and not tab.is_checked("Low roller in 1st")
}
