// The parts that are lit in the diagram while the pointer is on a suspect's card.
import test_tabs { BrowserTab, css, wait }
import ../steps { drive, first_example, saved, simpson, start, suspects }

with test_tabs

fn lit(tab: BrowserTab) -> List<Text> {
  unit = saved(tab).unit()
  links = unit.links
    .map(it => it.name)
    .filter(name => tab.count(css(".diagram .marked[aria-label='{name}']")) > 0)
  links + List.filled(tab.count(css(".point.marked .planet")), Text("gearset"))
}

fn card(name: Str) -> Text { css(".suspects h3", text: name) }

test "a part isn't left lit when Undo takes its card from under the pointer" {
  tab = drive(simpson, ["2nd slips"])
  tab.hover(card("Forward clutch"))
  expect lit(tab) == ["Forward clutch"]
  tab.press("ctrl+z")
  expect lit(tab).is_empty()
  tab.hover(css("h1"))
  tab.click("1st works")
  expect lit(tab).is_empty()
  tab.click("2nd slips")
  tab.hover(card("Kickdown band"))
  expect lit(tab) == ["Kickdown band"]
  tab.hover(css("h1"))
  expect lit(tab).is_empty()
}

// Each of these removes cards, moves them or puts them in another order.
const upsets: List<Str> = ["ctrl+z", "ctrl+z", "ctrl+shift+z", "ctrl+z", "ctrl+z", "ctrl+z"]

test "whatever becomes of the card under the pointer, only the parts of the one that's there are lit" {
  set_time_limit(3m)
  tab = start(simpson)
  tab.resize(1440, 1600)
  for mark in ["2nd slips", "Reverse slips", "3rd slips", "Manual 1st slips"] { tab.click(mark) }
  (at, earlier) = (each(1..=5), each(0..3))
  for _ in 0..earlier { tab.press("ctrl+z") }
  tab.hover(css(".suspects li:nth-child({at})"))
  expect not lit(tab).is_empty()
  for key in upsets[earlier..] {
    tab.press(key)
    wait(1s)
    under = tab.texts(css(".suspects li:hover h3")).join("")
    expect lit(tab).all(name => under.contains(name)) and lit(tab).is_empty() == under.is_empty()
  }

  tab.hover(css("h1"))
  expect lit(tab).is_empty()
}

test "a card that's folded away, or whose panel closes, leaves nothing lit" {
  tab = drive(first_example, ["1st works", "3rd works", "2nd slips", "4th slips", "Reverse slips"])
  tab.click("Show all 6")
  tab.hover(css(".suspects li:last-child"))
  expect lit(tab).size == 1
  tab.press_in(each("Show fewer", "Draw"), "enter")
  expect lit(tab).is_empty()
}

test "a card that moves up the list, with no other left under the pointer, leaves nothing lit" {
  tab = start(first_example)
  tab.resize(1440, 1800)
  for mark in ["Manual 1st slips", "3rd slips", "Manual 1st slips"] { tab.click(mark) }
  tab.hover(css(".suspects li:nth-child(5)"))
  expect lit(tab) == ["gearset"]
  tab.press("ctrl+z")
  wait(1s)
  expect suspects(tab)[1] == "Front gearset" and tab.count(css(".suspects li:hover")) == 0
  expect lit(tab).is_empty()
}
