// The suspects, the cleared parts, the warning that nothing fits, and the test to try next.
import test_tabs { BrowserTab, css, open_tab }
import ../steps {
  carry_elsewhere, drive, eight_speed, enter, first_example, open_row, ranking, simpson, six_speed,
  start, suspects,
}

with test_tabs

const forward_gears_work: List<Str> = [
  "1st works", "2nd works", "3rd works", "4th works", "Manual 1st works",
]

fn reasons(tab: BrowserTab) -> List<Text> { tab.texts(css(".suspects p")) }

fn cleared(tab: BrowserTab) -> List<Text> {
  tab.click(css(".cleared summary"))
  tab.texts(css(".cleared li"))
}

test "the first visit shows a complaint, and its suspects in order" {
  tab = open_tab("/")
  tab.click("Show all 6")
  expect suspects(tab) == [
    "Sun shell", "Rear ring spline", "Rear gearset", "2-4 band", "Reverse clutch",
    "Low-reverse brake",
  ]
  expect tab.texts(css(".suspects .badge"))[2..5]
    == ["Fits every slip", "Fits 2 of 3", "Fits 1 of 3"]
  expect tab.texts(css(".suspects p"))[3]
    == "Its failure would lose 2nd and 4th, but wouldn't explain Reverse."
  tab.click("Clear")
  expect suspects(tab).is_empty() and tab.is_disabled("Clear")
}

test "suspects that the road test can't tell apart share a place" {
  tab = open_tab("/")
  places = suspects(tab).filter_map(name => tab.attribute(css("h3", text: name), "data-place"))
  expect places == ["1", "1", "1", "4", "5"]
}

test "two parts that share a name have a card each, and are cleared apart" {
  tab = start(simpson)
  open_row(tab, "Direct clutch")
  enter(tab, "Name", "Forward clutch")
  for name in ["Road test", "3rd slips"] { tab.click(name) }
  expect ranking(tab)
    == ["1. Forward clutch", "1. Forward clutch", "3. Front carrier spline", "3. Front gearset"]
  tab.click("2nd works")
  expect ranking(tab) == ["1. Forward clutch"] and reasons(tab) == ["Its failure would lose 3rd."]
}

test "two parts are named together when it takes both" {
  tab = drive(simpson, ["1st works", "2nd slips", "3rd slips", "Reverse slips"])
  expect suspects(tab)[0] == "Direct clutch and Kickdown band"
}

test "a missing upshift points to the band, where a slip fits four parts" {
  tab = drive(simpson, ["2nd slips"])
  expect ranking(tab)
    == ["1. Forward clutch", "1. Kickdown band", "3. Front carrier spline", "3. Front gearset"]

  tab.click("2nd lower gear")
  expect ranking(tab) == ["1. Kickdown band"]
    and reasons(tab) == ["Its failure would drop 2nd to a lower gear."]
  expect cleared(tab) == [
    "Forward clutch is needed for the pull in 2nd",
    "Front carrier spline is needed for the pull in 2nd",
    "Front gearset is needed for the pull in 2nd",
  ]
  expect tab.count(css(".marks small")) == 1

  tab.click("3rd slips")
  expect ranking(tab)
    == ["1. Direct clutch and Kickdown band", "2. Direct clutch", "2. Kickdown band"]
  expect tab.texts(css(".suspects .badge"))
    == ["Fits every complaint", "Fits 1 of 2", "Fits 1 of 2"]
  expect reasons(tab)[..2] == [
    "If both failed, that would lose 3rd, and drop 2nd to a lower gear.",
    "Its failure would lose 3rd, but wouldn't explain the lower gear in 2nd.",
  ]
}

test "braking in manual first tells the reverse clutch from the low-reverse brake" {
  set_time_limit(2m)
  tab = drive(first_example, forward_gears_work + ["Reverse slips"])
  expect ranking(tab) == ["1. Reverse clutch", "1. Low-reverse brake"]
  expect tab.texts(css(".advice > *")) == [
    "Try engine braking in Manual 1st next",
    "If it freewheels, suspect Low-reverse brake.",
    "If it brakes, suspect Reverse clutch.",
  ]

  tab.click("Manual 1st freewheels")
  expect ranking(tab) == ["1. Low-reverse brake", "2. Overrun clutch", "2. Reverse clutch"]
  expect reasons(tab) == [
    "Its failure would lose Reverse, and take away engine braking in Manual 1st.",
    "Its failure would take away engine braking in Manual 1st, but wouldn't explain Reverse.",
    "Its failure would lose Reverse, but wouldn't explain the freewheeling in Manual 1st.",
  ]

  // The brake holds the output's 39/17 of the input's torque, and the input's own as well.
  tab.click("Manual 1st brakes")
  expect ranking(tab) == ["1. Reverse clutch", "2. Low-reverse brake"]
  expect tab.texts(css(".suspects .badge")) == ["Fits every slip", "Worn, not failed"]
  expect reasons(tab)[1]
    == "It still holds the light load of engine braking, "
      + "but has to hold 3.29 × the input's torque or more in Reverse."
  expect cleared(tab).has("Low-reverse brake is needed for engine braking in Manual 1st")
}

test "freewheeling alone points to the overrun clutch, after a reload and from a file too" {
  set_time_limit(2m)
  tab = drive(first_example, forward_gears_work + ["Reverse works", "Manual 1st freewheels"])
  expect suspects(tab) == ["Overrun clutch"]
  tab.reload()
  expect suspects(tab) == ["Overrun clutch"]

  other = carry_elsewhere(tab)
  expect suspects(other) == ["Overrun clutch"]
}

test "a gear that works clears its parts, until its mark is taken off" {
  tab = drive(simpson, ["2nd slips"])
  expect suspects(tab)[..2] == ["Forward clutch", "Kickdown band"]
  tab.click("3rd works")
  expect suspects(tab) == ["Kickdown band", "Forward clutch"]
  expect tab.texts(css(".suspects .badge")) == ["Fits every slip", "Worn, not failed"]
  expect tab.texts(css(".suspects p"))[1]
    == "It still holds up to 0.69 × the input's torque in 3rd, but has to hold 1.00 × or more in 2nd."
  tab.click("4 parts can't have failed completely")
  expect tab.texts(css(".cleared li"))[0] == "Forward clutch is needed in 3rd"
  tab.click("3rd works")
  expect suspects(tab)[..2] == ["Forward clutch", "Kickdown band"]
}

test "the cleared list has every part that a working gear needs, with those gears" {
  tab = drive(simpson, ["2nd works", "3rd works", "Neutral works", "Reverse slips"])
  tab.click("5 parts can't have failed completely")
  expect tab.texts(css(".cleared li")) == [
    "Forward clutch is needed in 2nd and 3rd",
    "Direct clutch is needed in 3rd",
    "Kickdown band is needed in 2nd",
    "Front carrier spline is needed in 2nd and 3rd",
    "Front gearset is needed in 2nd and 3rd",
  ]
  tab.click("Clear")
  expect tab.count(css(".cleared")) == 0
}

test "wear is explained by the heaviest load that's held, and the lightest that slips" {
  // Clutch A has 1.52 times the input's torque in first and second, 0.99 in third and 0.42 in
  // fourth.
  tab = drive(six_speed, ["1st slips", "2nd slips", "3rd works", "4th works"])
  expect tab.is_visible(
    "It still holds up to 0.99 × the input's torque in 3rd and 4th, but has to hold 1.52 × or more in 1st and 2nd."
  )
  tab.click("3rd slips")
  expect tab.is_visible(
    "It still holds up to 0.42 × the input's torque in 4th, but has to hold 0.99 × or more in 1st, 2nd and 3rd."
  )
}

test "worn parts that fit alike share first place, and no test is named to tell them apart" {
  set_time_limit(2m)
  tab = drive(eight_speed, ["1st slips", "2nd works", "3rd works", "5th works"])
  expect ranking(tab) == ["1. Brake A", "1. Brake B", "1. Clutch C"]
  expect tab.texts(css(".suspects .badge")) == List.filled(3, Text("Worn, not failed"))
  expect reasons(tab) == [
    "It still holds up to 0.49 × the input's torque in 2nd, but has to hold 1.23 × or more in 1st.",
    "It still holds up to 1.64 × the input's torque in 2nd, 3rd and 5th, "
      + "but has to hold 2.46 × or more in 1st.",
    "It still holds up to 0.66 × the input's torque in 3rd and 5th, "
      + "but has to hold 1.00 × or more in 1st.",
  ]
  expect tab.count(css(".advice")) == 0
}

test "the page says when nothing that's drawn would fit" {
  tab = drive(simpson, ["2nd works", "Reverse works", "3rd slips"])
  expect suspects(tab).is_empty() and tab.has_text(css(".alert"), "No one part, and no two")
}

test "the warning stays while suspects fit only some slips, and goes if wear or a pair fits all" {
  (marks, warnings) = each(
    (["2nd works", "Reverse works", "3rd slips", "1st slips"], 1),
    (["3rd works", "Manual 1st works", "1st slips", "Reverse slips"], 1),
    (["1st works", "2nd slips", "3rd slips", "Reverse slips"], 0),
    (["3rd works", "Reverse works", "2nd slips", "Manual 1st slips"], 0),
  )
  tab = drive(simpson, marks)
  expect not suspects(tab).is_empty() and tab.count(css(".alert")) == warnings
}

test "the warning doesn't rule out a worn part along with a failed one" {
  // The page's own rules put the slip in reverse down to wear, and the one in first to the roller.
  tab = drive(simpson, ["3rd works", "Manual 1st works", "Reverse slips"])
  expect tab.has_text(css(".suspects li", showing: "Direct clutch"), "Worn, not failed")
  tab.click("1st slips")
  expect suspects(tab).has("Low roller")
  expect tab.texts(css(".alert")) == [
    "No one part, and no two complete failures, would explain all of this. Check the marks. "
      + "Then look for wear along with a second fault, and at the valve body, solenoids and seals.",
  ]
}

test "the page names the gear that would settle it, and the result is as it said" {
  tab = drive(simpson, ["Reverse slips", "2nd works", "1st works"])
  expect tab.texts(css(".advice > *")) == [
    "Try 3rd next",
    "If it slips, suspect Direct clutch.",
    "If it works, suspect Low-reverse band.",
  ]
  tab.click("3rd slips")
  expect suspects(tab)[0] == "Direct clutch" and tab.count(css(".advice")) == 0
  tab.click("3rd works")
  expect suspects(tab)[0] == "Low-reverse band"
}

test "the gear to try is the one that divides the suspects most evenly" {
  // First divides these five suspects three to two, and third only one to four.
  expect drive(simpson, ["Reverse slips"]).texts(css(".advice h3")) == ["Try 1st next"]
}

test "where a result would leave many suspects, the first two are named and the rest counted" {
  tab = drive(six_speed, ["1st slips"])
  tab.click("Show all 8")
  expect ranking(tab) == [
    "1. Clutch A", "1. Brake D", "3. Input shaft", "3. Stator support", "3. Shared carrier",
    "3. Output shaft", "3. Front gearset", "3. Small gearset",
  ]
  expect tab.texts(css(".advice > *")) == [
    "Try 5th next",
    "If it slips, suspect Input shaft or Stator support or 2 others.",
    "If it works, suspect Clutch A or Brake D or 2 others.",
  ]
}
