import test_tabs { css, open_tab }
import ./steps { shift }

with test_tabs

test "each gear shows its ratio, and what it applies" {
  tab = open_tab("/")
  expect tab.texts(css(".readout > *"))
    == ["52/17", "Reduction: exactly 52 turns of the input for 17 of the output."]
  shift(tab, "4th")
  expect tab.texts(css(".readout > *"))
    == ["39/56", "Overdrive: exactly 39 turns of the input for 56 of the output."]
  expect tab.texts(css(".element.applied text")) == ["Forward", "clutch", "3-4 clutch", "2-4 band"]
}

test "random use never breaks the page" {
  set_time_limit(5m)
  tab = open_tab("/")
  tab.click(each("Draw", "Road test"))
  tab.run_random_steps(80)
}
