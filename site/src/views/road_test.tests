// The marks, and what the page says about one that it can't take as it is.
import test_tabs { css }
import ../steps {
  direct, drive, first_example, ranking, saved, simpson, six_speed, start, suspects,
}

with test_tabs

test "a mark on a gear with no ratio counts for nothing" {
  tab = drive(simpson, ["Neutral slips"])
  expect suspects(tab).is_empty() and tab.count(css(".alert")) == 0
  expect tab.is_visible("No ratio, so ignored")
}

test "Lower gear counts as Slips in a gear that nothing could drop" {
  tab = drive(six_speed, ["4th lower gear"])
  expect tab.is_visible("No single failure could drop 4th, so this counts as Slips.")
  expect ranking(tab)[..3] == ["1. Clutch A", "1. Clutch E", "3. Input shaft"]
  expect tab.count(css(".cleared")) == 0
}

test "while a one-way has no direction, Lower gear is a slip and braking is left out" {
  tab = drive(simpson, ["2nd lower gear", "3rd brakes"])
  direct(tab, "Low roller", "No direction")
  tab.click("Road test")
  expect tab.is_visible("This counts as Slips while a one-way has no direction.")
  expect tab.count(css(".braking-marks")) == 0 and tab.count(css(".cleared")) == 0
  expect suspects(tab)[..2] == ["Forward clutch", "Kickdown band"]
  tab.click("Undo")
  expect suspects(tab) == ["Kickdown band"]
    and tab.attribute("3rd brakes", "aria-pressed") == "true"
}

test "only gears that have engine braking can be marked for it" {
  tab = start(simpson)
  expect tab.texts(css(".marks li:has(.brakes) > span")) == ["2nd", "3rd", "Manual 1st"]
}

test "a braking mark is kept and ignored while its gear has no engine braking" {
  tab = drive(first_example, ["Manual 1st freewheels", "Overrun clutch in Manual 1st"])
  expect tab.is_visible("Manual 1st has no engine braking now, so its braking mark is ignored.")
  expect suspects(tab).is_empty() and tab.is_enabled("Clear")
  tab.click("Overrun clutch in Manual 1st")
  expect tab.attribute("Manual 1st freewheels", "aria-pressed") == "true"
    and suspects(tab).has("Overrun clutch")
}

test "Clear removes every mark, and Undo brings them back" {
  tab = start(simpson)
  unmarked = saved(tab)
  for mark in ["2nd lower gear", "2nd brakes", "3rd freewheels"] { tab.click(mark) }
  marked = saved(tab)
  tab.click("Clear")
  expect saved(tab) == unmarked and tab.is_disabled("Clear")
  tab.click("Undo")
  expect saved(tab) == marked and marked != unmarked
}
