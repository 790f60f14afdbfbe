import test_tabs { BrowserTab, css }
import ../steps {
  add_drum, enter, first_example, open_row, point, ratios, simpson, start, toggle_flag,
}

with test_tabs

test "a part that's rewired keeps its ticks, and gives new ratios" {
  tab = start(simpson)
  open_row(tab, "Kickdown band")
  tab.type("From", "Rear carrier")
  expect ratios(tab)[1] == "2.452 : 1" and tab.is_checked("Kickdown band in 2nd")
  tab.type("To", "Input")
  expect ratios(tab)[1] == "1.000 : 1" and tab.value("Kind") == "clutch"
}

test "a part can't be joined to itself, and its field goes back" {
  tab = start(simpson)
  open_row(tab, "Forward clutch")
  before = tab.value("To")
  tab.type("To", "Input")
  expect tab.is_visible("Choose two different things to join.") and tab.value("To") == before
}

test "a name that's still being typed goes to its own part when another is clicked" {
  tab = start(simpson)
  open_row(tab, "Direct clutch")
  tab.type("Name", "Front clutch")
  tab.click(css(".element text", text: "Low roller"))
  expect tab.value("Name") == "Low roller" and tab.is_checked("Front clutch in Reverse")
  expect tab.texts(css(".element.marked text")) == ["Low roller"]
}

test "removing a gearset removes what was joined to it, until Undo" {
  tab = start(simpson)
  open_row(tab, "Rear")
  tab.click("Remove")
  expect ratios(tab)[..2] == ["Output free", "1.452 : 1"] and not tab.is_visible("Edit Low roller")
  tab.click("Undo")
  expect ratios(tab)[0] == "2.452 : 1" and tab.is_visible("Edit Low roller")
}

test "a part can be open while its drum is undone from under it" {
  tab = start(simpson)
  open_row(tab, "Forward clutch")
  add_drum(tab)
  tab.type("To", "Drum 1")
  for _ in 0..2 { tab.click("Undo") }
  expect tab.is_visible("Input to Front ring")
}

fn flagged(tab: BrowserTab) -> List<Text> { tab.texts(css(".parts li:has(.weak-spot) strong")) }

test "every kind of part can be flagged and unflagged, but a drum can't" {
  tab = start(first_example)
  tab.click("Draw")
  expect flagged(tab).is_empty()
  names: List<Text> = [
    "Rear", "3-4 clutch", "2-4 band", "Low roller", "Low-reverse brake", "Sun shell",
  ]
  for name in names { toggle_flag(tab, name) }
  expect flagged(tab) == names and tab.is_checked("Weak spot")
  toggle_flag(tab, "Rear")
  expect flagged(tab) == names[1..] and not tab.is_checked("Weak spot")
  tab.click("Edit Reverse drum")
  expect tab.count(css(".part-fields [type=checkbox]")) == 0
}

test "a flag outlasts a new name, a new kind, rewiring and Clear, but not its part" {
  tab = start(simpson)
  toggle_flag(tab, "Kickdown band")
  for name in ["Road test", "1st works", "Draw", "Edit Kickdown band"] { tab.click(name) }
  enter(tab, "Name", "Front band")
  tab.type("Kind", "Brake")
  for name in ["Road test", "Clear", "Draw", "Edit Front band"] { tab.click(name) }
  expect flagged(tab) == ["Front band"] and tab.value("Kind") == "brake"
  tab.type("To", "Output")
  expect flagged(tab) == ["Front band"] and tab.value("Kind") == "clutch"

  tab.click("Remove")
  tab.click(css(".tools button", text: "Band"))
  tab.click(point("Front sun"))
  expect tab.is_visible("Edit Band 1") and flagged(tab).is_empty()
}
