import test_tabs { css, open_tab }
import ./steps { drive, ranking, shift, simpson }

with test_tabs

test "each gear shows its ratio, and what it applies" {
  tab = open_tab("/")
  expect tab.texts(css(".readout > *"))
    == ["52/17", "Reduction: exactly 52 turns of the input for 17 of the output."]
  shift(tab, "4th")
  expect tab.texts(css(".readout > *"))
    == ["39/56", "Overdrive: exactly 39 turns of the input for 56 of the output."]
  expect tab.texts(css(".element.applied text")) == ["Forward", "clutch", "3-4 clutch", "2-4 band"]
}

test "the README's worked example runs as it's shown" {
  set_time_limit(2m)
  tab = drive(simpson, ["1st works", "2nd works", "Reverse slips"])
  expect ranking(tab) == ["1. Direct clutch", "1. Low-reverse band"]
  expect tab.texts(css(".suspects p")) == List.filled(2, Text("Its failure would lose Reverse."))
  expect tab.texts(css(".advice > *")) == [
    "Try 3rd next",
    "If it slips, suspect Direct clutch.",
    "If it works, suspect Low-reverse band.",
  ]

  tab.click("3rd works")
  expect ranking(tab) == ["1. Low-reverse band", "2. Direct clutch"]
  expect tab.texts(css(".suspects .badge")) == ["Fits every slip", "Worn, not failed"]
  expect tab.texts(css(".suspects p"))[1]
    == "It still holds up to 0.31 × the input's torque in 3rd, "
      + "but has to hold 1.00 × or more in Reverse."

  tab.click("Show Low-reverse band failed")
  expect tab.texts(css(".what-if p")) == [
    "What if Low-reverse band failed? That would lose Reverse. "
      + "Manual 1st would keep its ratio, but lose its engine braking.",
  ]
  expect tab.texts(css(".shifter [aria-selected=true] strong, .readout strong"))
    == ["Reverse", "Output free"]
}

test "random use never breaks the page" {
  set_time_limit(5m)
  tab = open_tab("/")
  tab.click(each("Draw", "Road test"))
  tab.run_random_steps(80)
}
