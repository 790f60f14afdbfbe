// Road tests that have lower gears, engine braking and weak spots in them.
import test_tabs { BrowserTab, css, wait }
import ../steps {
  carry_elsewhere, direct, drive, first_example, saved, simpson, six_speed, start, suspects,
  toggle_flag,
}

with test_tabs

const forward_gears_work: List<Str> = [
  "1st works", "2nd works", "3rd works", "4th works", "Manual 1st works",
]

fn ranking(tab: BrowserTab) -> List<Text> {
  suspects(tab)
    .map(name => "{tab.attribute(css(".suspects h3", text: name), "data-place") else ""}. {name}")
}

fn reasons(tab: BrowserTab) -> List<Text> { tab.texts(css(".suspects p")) }

fn cleared(tab: BrowserTab) -> List<Text> {
  tab.click(css(".cleared summary"))
  tab.texts(css(".cleared li"))
}

test "a missing upshift points to the band, where a slip fits four parts" {
  tab = drive(simpson, ["2nd slips"])
  expect ranking(tab)
    == ["1. Forward clutch", "1. Kickdown band", "3. Front carrier spline", "3. Front gearset"]

  tab.click("2nd lower gear")
  expect ranking(tab) == ["1. Kickdown band"]
    and reasons(tab) == ["Its failure would drop 2nd to a lower gear."]
  expect cleared(tab) == [
    "Forward clutch is needed for the pull in 2nd",
    "Front carrier spline is needed for the pull in 2nd",
    "Front gearset is needed for the pull in 2nd",
  ]
  expect tab.count(css(".marks small")) == 1

  tab.click("3rd slips")
  expect ranking(tab)
    == ["1. Direct clutch and Kickdown band", "2. Direct clutch", "2. Kickdown band"]
  expect tab.texts(css(".suspects .badge"))
    == ["Fits every complaint", "Fits 1 of 2", "Fits 1 of 2"]
  expect reasons(tab)[..2] == [
    "If both failed, that would lose 3rd, and drop 2nd to a lower gear.",
    "Its failure would lose 3rd, but wouldn't explain the lower gear in 2nd.",
  ]
}

test "braking in manual first tells the reverse clutch from the low-reverse brake" {
  set_time_limit(2m)
  tab = drive(first_example, forward_gears_work + ["Reverse slips"])
  expect ranking(tab) == ["1. Reverse clutch", "1. Low-reverse brake"]
  expect tab.texts(css(".advice > *")) == [
    "Try engine braking in Manual 1st next",
    "If it freewheels, suspect Low-reverse brake.",
    "If it brakes, suspect Reverse clutch.",
  ]

  tab.click("Manual 1st freewheels")
  expect ranking(tab) == ["1. Low-reverse brake", "2. Overrun clutch", "2. Reverse clutch"]
  expect reasons(tab) == [
    "Its failure would lose Reverse, and take away engine braking in Manual 1st.",
    "Its failure would take away engine braking in Manual 1st, but wouldn't explain Reverse.",
    "Its failure would lose Reverse, but wouldn't explain the freewheeling in Manual 1st.",
  ]

  // The brake holds the output's 39/17 of the input's torque, and the input's own as well.
  tab.click("Manual 1st brakes")
  expect ranking(tab) == ["1. Reverse clutch", "2. Low-reverse brake"]
  expect tab.texts(css(".suspects .badge")) == ["Fits every slip", "Worn, not failed"]
  expect reasons(tab)[1]
    == "It still holds the light load of engine braking, "
      + "but has to hold 3.29 × the input's torque or more in Reverse."
  expect cleared(tab).has("Low-reverse brake is needed for engine braking in Manual 1st")
}

test "freewheeling alone points to the overrun clutch, after a reload and from a file too" {
  set_time_limit(2m)
  tab = drive(first_example, forward_gears_work + ["Reverse works", "Manual 1st freewheels"])
  expect suspects(tab) == ["Overrun clutch"]
  tab.reload()
  expect suspects(tab) == ["Overrun clutch"]

  other = carry_elsewhere(tab)
  expect suspects(other) == ["Overrun clutch"]
}

test "Lower gear counts as Slips in a gear that nothing could drop" {
  tab = drive(six_speed, ["4th lower gear"])
  expect tab.is_visible("No single failure could drop 4th, so this counts as Slips.")
  expect ranking(tab)[..3] == ["1. Clutch A", "1. Clutch E", "3. Input shaft"]
  expect tab.count(css(".cleared")) == 0
}

test "only gears that have engine braking can be marked for it" {
  tab = start(simpson)
  expect tab.texts(css(".marks li:has(.brakes) > span")) == ["2nd", "3rd", "Manual 1st"]
}

test "a braking mark is kept and ignored while its gear has no engine braking" {
  tab = drive(first_example, ["Manual 1st freewheels", "Overrun clutch in Manual 1st"])
  expect tab.is_visible("Manual 1st has no engine braking now, so its braking mark is ignored.")
  expect suspects(tab).is_empty() and tab.is_enabled("Clear")
  tab.click("Overrun clutch in Manual 1st")
  expect tab.attribute("Manual 1st freewheels", "aria-pressed") == "true"
    and suspects(tab).has("Overrun clutch")
}

test "while a one-way has no direction, Lower gear is a slip and braking is left out" {
  tab = drive(simpson, ["2nd lower gear", "3rd brakes"])
  direct(tab, "Low roller", "No direction")
  tab.click("Road test")
  expect tab.is_visible("This counts as Slips while a one-way has no direction.")
  expect tab.count(css(".braking-marks")) == 0 and tab.count(css(".cleared")) == 0
  expect suspects(tab)[..2] == ["Forward clutch", "Kickdown band"]
  tab.click("Undo")
  expect suspects(tab) == ["Kickdown band"]
    and tab.attribute("3rd brakes", "aria-pressed") == "true"
}

test "Clear removes every mark, and Undo brings them back" {
  tab = start(simpson)
  unmarked = saved(tab)
  for mark in ["2nd lower gear", "2nd brakes", "3rd freewheels"] { tab.click(mark) }
  marked = saved(tab)
  tab.click("Clear")
  expect saved(tab) == unmarked and tab.is_disabled("Clear")
  tab.click("Undo")
  expect saved(tab) == marked and marked != unmarked
}

fn toggle_flags(tab: BrowserTab, names: [Str]) {
  for name in names { toggle_flag(tab, name) }
  tab.click("Road test")
}

fn whole_ranking(tab: BrowserTab) -> List<Text> {
  if tab.is_visible("Show all 6") { tab.click("Show all 6") }
  ranking(tab)
}

fn labeled(tab: BrowserTab) -> List<Text> { tab.texts(css(".suspects li:has(.weak-spot) h3")) }

fn badges(tab: BrowserTab, name: Str) -> List<Text> {
  at = suspects(tab).find(name) else panic("{name} isn't a suspect")
  tab.texts(css(".suspects li:nth-child({at + 1}) .badge"))
}

const broken_shell: List<Str> = [
  "1st works", "3rd works", "2nd slips", "4th slips", "Reverse slips",
]

const partial_fits: List<Text> = ["4. 2-4 band", "5. Reverse clutch", "5. Low-reverse brake"]

test "a weak spot that fits is alone in first place, and that's undone, saved and filed" {
  set_time_limit(2m)
  tab = drive(first_example, broken_shell)
  toggle_flags(tab, ["Sun shell"])
  flagged: List<Text> = ["1. Sun shell", "2. Rear ring spline", "2. Rear gearset"]
  expect whole_ranking(tab) == flagged + partial_fits and labeled(tab) == ["Sun shell"]
  expect badges(tab, "Sun shell") == ["Fits every slip", "Weak spot"]

  tab.click("Undo")
  expect ranking(tab)[..3] == ["1. Sun shell", "1. Rear ring spline", "1. Rear gearset"]
  expect labeled(tab).is_empty()
  tab.click("Redo")
  tab.reload()
  expect whole_ranking(tab) == flagged + partial_fits and labeled(tab) == ["Sun shell"]

  other = carry_elsewhere(tab)
  expect whole_ranking(other) == flagged + partial_fits and labeled(other) == ["Sun shell"]
}

test "weak spots that fit share first place, and one that explains only some gains nothing" {
  set_time_limit(2m)
  tab = drive(first_example, broken_shell)
  toggle_flags(tab, ["Sun shell", "Rear", "2-4 band"])
  leaders: List<Text> = ["1. Sun shell", "1. Rear gearset", "3. Rear ring spline"]
  expect whole_ranking(tab) == leaders + partial_fits
  expect badges(tab, "2-4 band") == ["Fits 2 of 3", "Weak spot"]
}

test "a weak shaft goes ahead of a band, and the test to try next stays" {
  tab = drive(first_example, ["1st works", "2nd lower gear", "4th lower gear"])
  expect ranking(tab)[0] == "1. 2-4 band" and tab.is_visible("Try Reverse next")
  toggle_flags(tab, ["Sun shell"])
  expect ranking(tab)
    == ["1. Sun shell", "2. 2-4 band", "3. Rear ring spline", "3. Rear gearset", "5. 3-4 clutch"]
  expect tab.is_visible("Try Reverse next")
}

test "a weak band and a weak gearset tie, until their flags are taken off" {
  tab = drive(simpson, ["2nd slips"])
  toggle_flags(tab, ["Kickdown band", "Front"])
  expect ranking(tab)
    == ["1. Kickdown band", "1. Front gearset", "3. Forward clutch", "4. Front carrier spline"]
  toggle_flags(tab, ["Kickdown band", "Front"])
  expect ranking(tab)
    == ["1. Forward clutch", "1. Kickdown band", "3. Front carrier spline", "3. Front gearset"]
}

test "a pair is neither moved up nor labeled" {
  tab = drive(simpson, ["2nd lower gear", "3rd slips"])
  weak = each(["Kickdown band"][..], ["Direct clutch", "Kickdown band"][..])
  toggle_flags(tab, weak)
  expect ranking(tab)
    == ["1. Direct clutch and Kickdown band", "2. Direct clutch", "2. Kickdown band"]
  expect labeled(tab).join(", ") == weak.join(", ")
}

test "a weak spot that a working gear clears is labeled as worn, and stays behind a failure" {
  tab = drive(simpson, ["1st works", "3rd works", "Reverse slips"])
  toggle_flags(tab, ["Direct clutch", "Sun shaft"])
  expect ranking(tab) == ["1. Low-reverse band", "2. Direct clutch"]
  expect badges(tab, "Direct clutch") == ["Worn, not failed", "Weak spot"]
}

// The parts that are lit in the diagram.
fn lit(tab: BrowserTab) -> List<Text> {
  unit = saved(tab).unit()
  links = unit.links
    .map(it => it.name)
    .filter(name => tab.count(css(".diagram .marked[aria-label='{name}']")) > 0)
  links + List.filled(tab.count(css(".point.marked .planet")), Text("gearset"))
}

fn card(name: Str) -> Text { css(".suspects h3", text: name) }

test "a part isn't left lit when Undo takes its card from under the pointer" {
  tab = drive(simpson, ["2nd slips"])
  tab.hover(card("Forward clutch"))
  expect lit(tab) == ["Forward clutch"]
  tab.press("ctrl+z")
  expect lit(tab).is_empty()
  tab.hover(css("h1"))
  tab.click("1st works")
  expect lit(tab).is_empty()
  tab.click("2nd slips")
  tab.hover(card("Kickdown band"))
  expect lit(tab) == ["Kickdown band"]
  tab.hover(css("h1"))
  expect lit(tab).is_empty()
}

// Each of these removes cards, moves them or puts them in another order.
const upsets: List<Str> = ["ctrl+z", "ctrl+z", "ctrl+shift+z", "ctrl+z", "ctrl+z", "ctrl+z"]

test "whatever becomes of the card under the pointer, only the parts of the one that's there are lit" {
  set_time_limit(3m)
  tab = start(simpson)
  tab.resize(1440, 1600)
  for mark in ["2nd slips", "Reverse slips", "3rd slips", "Manual 1st slips"] { tab.click(mark) }
  (at, earlier) = (each(1..=5), each(0..3))
  for _ in 0..earlier { tab.press("ctrl+z") }
  tab.hover(css(".suspects li:nth-child({at})"))
  expect not lit(tab).is_empty()
  for key in upsets[earlier..] {
    tab.press(key)
    wait(1s)
    under = tab.texts(css(".suspects li:hover h3")).join("")
    expect lit(tab).all(name => under.contains(name)) and lit(tab).is_empty() == under.is_empty()
  }

  tab.hover(css("h1"))
  expect lit(tab).is_empty()
}

test "a card that's folded away, or whose panel closes, leaves nothing lit" {
  tab = drive(first_example, ["1st works", "3rd works", "2nd slips", "4th slips", "Reverse slips"])
  tab.click("Show all 6")
  tab.hover(css(".suspects li:last-child"))
  expect lit(tab).size == 1
  tab.press_in(each("Show fewer", "Draw"), "enter")
  expect lit(tab).is_empty()
}

test "nor does one that moves up the list, and leaves no other card under the pointer" {
  tab = start(first_example)
  tab.resize(1440, 1800)
  for mark in ["Manual 1st slips", "3rd slips", "Manual 1st slips"] { tab.click(mark) }
  tab.hover(css(".suspects li:nth-child(5)"))
  expect lit(tab) == ["gearset"]
  tab.press("ctrl+z")
  wait(1s)
  expect suspects(tab)[1] == "Front gearset" and tab.count(css(".suspects li:hover")) == 0
  expect lit(tab).is_empty()
}
