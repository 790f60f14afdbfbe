import test_tabs { css, open_tab }
import ./steps { add_drum, draw, exact_ratios, start }

with test_tabs

test "each gear shows its ratio, and what it applies" {
  tab = open_tab("/")
  expect tab.texts(css(".readout > *"))
    == ["52/17", "Reduction: exactly 52 turns of the input for 17 of the output."]
  tab.click(css(".shifter strong", text: "4th"))
  expect tab.texts(css(".readout > *"))
    == ["39/56", "Overdrive: exactly 39 turns of the input for 56 of the output."]
  expect tab.texts(css(".element.applied text")) == ["Forward", "clutch", "3-4 clutch", "2-4 band"]
}

test "the diagram colors what drives, what holds, and what's applied for nothing" {
  tab = open_tab("/")
  tab.click(css(".shifter strong", text: "4th"))
  expect tab.texts(css(".element.driving text")) == ["3-4 clutch"]
  expect tab.texts(css(".element.holding text")) == ["2-4 band"]
  expect tab.texts(css(".element.applied.idle text")) == ["Forward", "clutch"]
  expect tab.texts(css(".point.holding text")) == ["Reverse drum", "Sun 34"]
}

test "wires are drawn as held only in a gear that holds something" {
  tab = open_tab("/")

  // There's one of these for each point that has a load on its wires.
  (held, driven) = (css(".loaded.holding[d^=M]"), css(".loaded.driving[d^=M]"))
  expect (tab.count(held), tab.count(driven)) == (2, 5)
  tab.click(css(".shifter strong", text: "3rd"))
  expect (tab.count(held), tab.count(driven)) == (0, 6)
}

test "a clutch that bridges two balanced paths is drawn as carrying power" {
  set_time_limit(2m)
  tab = start("Blank drawing")
  for _ in 0..2 { add_drum(tab) }
  for drum in ["Drum 1", "Drum 2"] { draw(tab, "Clutch", "Input", drum) }
  for drum in ["Drum 1", "Drum 2"] { draw(tab, "Clutch", drum, "Output") }
  draw(tab, "Clutch", "Drum 1", "Drum 2")
  clutches = List.filled_by(5, at => "Clutch {at + 1}")
  for clutch in clutches { tab.click("{clutch} in Gear 1") }
  expect exact_ratios(tab) == ["1"] and tab.texts(css(".element.driving text")) == clutches

  // With one drum's two clutches off, the bridge leads nowhere.
  for clutch in ["Clutch 2", "Clutch 4"] { tab.click("{clutch} in Gear 1") }
  expect tab.texts(css(".element.applied.idle text")) == ["Clutch 5"]
}

test "random use never breaks the page" {
  set_time_limit(5m)
  tab = open_tab("/")
  tab.click(each("Draw", "Road test"))
  tab.run_random_steps(80)
}

test "the diagram is as wide as its stage" {
  tab = open_tab("/")
  tab.resize(each(390, 1440), 900)
  expect (tab.bounding_box(css(".diagram")).width - tab.bounding_box(css(".stage")).width).abs()
    < 1.0
}
