import test_tabs { css, open_tab }
import ../steps { enter, ratios, shift }

with test_tabs

test "new tooth counts give new ratios, and Undo puts both back" {
  tab = open_tab("/")
  enter(tab, "Front sun teeth", "35")
  expect ratios(tab)[0] == "3.000 : 1" and tab.is_visible(css(".diagram text", text: "Sun 35"))
  tab.click("Undo")
  expect ratios(tab)[0] == "3.059 : 1" and tab.value("Front sun teeth") == "34"
}

test "a count that can't be right isn't used" {
  tab = open_tab("/")
  enter(tab, "Front sun teeth", each("", "0", "9", "-34", "34.5", "70", "201"))
  expect tab.has_text(css(".gearset .danger"), "Still using 34 and 70.")
  expect ratios(tab)[0] == "3.059 : 1"
}

test "a sun that's too large for its ring waits for the ring to be entered" {
  tab = open_tab("/")
  enter(tab, "Front sun teeth", "80")
  enter(tab, "Front ring teeth", "120")
  expect ratios(tab)[0] == "2.500 : 1" and tab.count(css(".gearset .danger")) == 0
}

test "double planets turn a reduction into a reverse" {
  tab = open_tab("/")
  tab.type("Front planets", "Double planets")

  // First's one-ways can't hold the reversed load, but manual first's clutch and brake can.
  expect tab.texts(css(".readout strong")) == ["Output free"]
  shift(tab, "Manual 1st")
  expect tab.texts(css(".readout strong")) == ["−18/17"]
}

test "the picture of a gearset turns at the solved speeds" {
  tab = open_tab("/")
  enter(tab, "Rear sun teeth", "39")
  shift(tab, "Reverse")
  rear = ".gearset:nth-child(2)"
  for (member, time) in [
    ("sun:not(.backward)", "10s"), ("ring.backward", "20s"), ("carrier", " 0s"),
  ] {
    expect tab.attribute(css("{rear} .{member}"), "style")?.contains(time) == true
  }

  expect tab.count(css("{rear} .carrier .holding")) == 1
  expect tab.count(css("{rear} .planet.backward")) == 4

  // In direct drive a gearset turns as one piece, so its planets stand still on their pins.
  shift(tab, "3rd")
  expect tab.count(css(".planet[style*=' 0s']")) == 8
}
