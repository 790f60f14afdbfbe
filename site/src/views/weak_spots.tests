// How a flag changes the list of suspects.
import test_tabs { BrowserTab, css }
import ../steps { carry_elsewhere, drive, first_example, ranking, simpson, suspects, toggle_flag }

with test_tabs

fn toggle_flags(tab: BrowserTab, names: [Str]) {
  for name in names { toggle_flag(tab, name) }
  tab.click("Road test")
}

fn whole_ranking(tab: BrowserTab) -> List<Text> {
  if tab.is_visible("Show all 6") { tab.click("Show all 6") }
  ranking(tab)
}

fn labeled(tab: BrowserTab) -> List<Text> { tab.texts(css(".suspects li:has(.weak-spot) h3")) }

fn badges(tab: BrowserTab, name: Str) -> List<Text> {
  at = suspects(tab).find(name) else panic("{name} isn't a suspect")
  tab.texts(css(".suspects li:nth-child({at + 1}) .badge"))
}

const broken_shell: List<Str> = [
  "1st works", "3rd works", "2nd slips", "4th slips", "Reverse slips",
]

const partial_fits: List<Text> = ["4. 2-4 band", "5. Reverse clutch", "5. Low-reverse brake"]

test "a weak spot that fits is alone in first place, and that's undone, saved and filed" {
  set_time_limit(2m)
  tab = drive(first_example, broken_shell)
  toggle_flags(tab, ["Sun shell"])
  flagged: List<Text> = ["1. Sun shell", "2. Rear ring spline", "2. Rear gearset"]
  expect whole_ranking(tab) == flagged + partial_fits and labeled(tab) == ["Sun shell"]
  expect badges(tab, "Sun shell") == ["Fits every slip", "Weak spot"]

  tab.click("Undo")
  expect ranking(tab)[..3] == ["1. Sun shell", "1. Rear ring spline", "1. Rear gearset"]
  expect labeled(tab).is_empty()
  tab.click("Redo")
  tab.reload()
  expect whole_ranking(tab) == flagged + partial_fits and labeled(tab) == ["Sun shell"]

  other = carry_elsewhere(tab)
  expect whole_ranking(other) == flagged + partial_fits and labeled(other) == ["Sun shell"]
}

test "weak spots that fit share first place, and one that explains only some gains nothing" {
  set_time_limit(2m)
  tab = drive(first_example, broken_shell)
  toggle_flags(tab, ["Sun shell", "Rear", "2-4 band"])
  leaders: List<Text> = ["1. Sun shell", "1. Rear gearset", "3. Rear ring spline"]
  expect whole_ranking(tab) == leaders + partial_fits
  expect badges(tab, "2-4 band") == ["Fits 2 of 3", "Weak spot"]
}

test "a weak shaft goes ahead of a band, and the test to try next stays" {
  tab = drive(first_example, ["1st works", "2nd lower gear", "4th lower gear"])
  expect ranking(tab)[0] == "1. 2-4 band" and tab.is_visible("Try Reverse next")
  toggle_flags(tab, ["Sun shell"])
  expect ranking(tab)
    == ["1. Sun shell", "2. 2-4 band", "3. Rear ring spline", "3. Rear gearset", "5. 3-4 clutch"]
  expect tab.is_visible("Try Reverse next")
}

test "a weak band and a weak gearset tie, until their flags are taken off" {
  tab = drive(simpson, ["2nd slips"])
  toggle_flags(tab, ["Kickdown band", "Front"])
  expect ranking(tab)
    == ["1. Kickdown band", "1. Front gearset", "3. Forward clutch", "4. Front carrier spline"]
  toggle_flags(tab, ["Kickdown band", "Front"])
  expect ranking(tab)
    == ["1. Forward clutch", "1. Kickdown band", "3. Front carrier spline", "3. Front gearset"]
}

test "a pair is neither moved up nor labeled" {
  tab = drive(simpson, ["2nd lower gear", "3rd slips"])
  weak = each(["Kickdown band"][..], ["Direct clutch", "Kickdown band"][..])
  toggle_flags(tab, weak)
  expect ranking(tab)
    == ["1. Direct clutch and Kickdown band", "2. Direct clutch", "2. Kickdown band"]
  expect labeled(tab).join(", ") == weak.join(", ")
}

test "a weak spot that a working gear clears is labeled as worn, and stays behind a failure" {
  tab = drive(simpson, ["1st works", "3rd works", "Reverse slips"])
  toggle_flags(tab, ["Direct clutch", "Sun shaft"])
  expect ranking(tab) == ["1. Low-reverse band", "2. Direct clutch"]
  expect badges(tab, "Direct clutch") == ["Worn, not failed", "Weak spot"]
}
