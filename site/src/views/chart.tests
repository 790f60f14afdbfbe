import test_tabs { BrowserTab, css }
import ../steps { direct, dots, enter, exact_ratios, first_example, shift, simpson, start }

with test_tabs

fn chart_ratios(tab: BrowserTab) -> List<Text> { tab.texts(css(".chart .ratio")) }

fn choose(tab: BrowserTab, gear: Str, item: Str) {
  tab.click("Move or remove {gear}")
  tab.click(item)
}

test "the chart gives each gear's ratio as a fraction and as a decimal" {
  expect chart_ratios(start(simpson))
    == ["76/31 2.452", "45/31 1.452", "1 1.000", "76/31 2.452", "−31/14 −2.214", "Output free"]
}

test "a combination with no ratio is named, in the chart and on the diagram" {
  tab = start(simpson)
  tab.click("Kickdown band in 3rd")
  expect chart_ratios(tab)[2] == "Input locked"
    and tab.texts(css(".readout strong")) == ["Input locked"]
  expect tab.count(css(".diagram .point.driving")) == 0
  tab.click("Direct clutch in 3rd")
  expect chart_ratios(tab)[2] == "45/31 1.452" and tab.count(css(".diagram .point.driving")) == 4
  tab.click("Forward clutch in 3rd")
  expect chart_ratios(tab)[2] == "Output free"
  tab.click("Low-reverse band in 3rd")
  expect chart_ratios(tab)[2] == "Output held"
  tab.click("Undo")
  expect not tab.is_checked("Low-reverse band in 3rd") and tab.is_checked("Kickdown band in 3rd")
}

test "gears can be added, renamed, moved and removed" {
  tab = start("Blank drawing")
  tab.click("Add gear")
  enter(tab, "Name of Gear 2", "Low")
  choose(tab, "Low", "Move up")
  expect tab.texts(css(".shifter strong")) == ["Low", "Gear 1"]
  choose(tab, "Low", "Remove gear")
  choose(tab, "Gear 1", "Remove gear")
  expect tab.is_visible("There are no gears yet.")
}

test "a name that's left blank comes back" {
  tab = start(simpson)
  tab.type("Name of 2nd", " ")
  tab.click("Add gear")
  expect tab.is_visible("A name can't be blank.") and tab.value("Name of 2nd") == "2nd"
}

test "the low roller's column has the gears that load it, and reverse isn't one" {
  tab = start(simpson)
  expect exact_ratios(tab) == ["76/31", "45/31", "1", "76/31", "−31/14", "Output free"]
  expect dots(tab, "Low roller") == ["1st", "Manual 1st"]
    and not tab.is_visible("Low roller in 1st")
  roller = css(".element.holding[aria-label='Low roller']")
  expect tab.count(roller) == 1
  shift(tab, "Reverse")
  expect tab.count(roller) == 0 and tab.count(css(".element.idle[aria-label='Low roller']")) == 1
  expect tab.has_text(css(".speeds tr", showing: "Rear carrier"), "held")
}

test "the forward sprag drives in every forward gear but fourth, where its sun overruns" {
  tab = start(first_example)
  expect dots(tab, "Forward sprag") == ["1st", "2nd", "3rd", "Manual 1st"]
  shift(tab, "4th")
  expect tab.has_text(css(".speeds tr", showing: "Front sun"), "7/3")
  tab.click("2-4 band in 4th")
  expect dots(tab, "Forward sprag") == ["1st", "2nd", "3rd", "4th", "Manual 1st"]
}

test "a roller that's put in backward frees first, and locks second and third" {
  tab = start(simpson)
  direct(tab, "Low roller", "Case may run ahead of Rear carrier")
  expect exact_ratios(tab)[..5]
    == ["Output free", "Input locked", "Input locked", "76/31", "−31/14"]
  expect dots(tab, "Low roller") == ["Reverse"]
}

test "the chart says which forward gears have engine braking" {
  expect start(simpson).texts(css(".chart .braking")) == ["No", "Yes", "Yes", "Yes"]
  tab = start(first_example)
  expect tab.texts(css(".chart .braking")) == ["No", "No", "No", "Yes", "Yes"]
  direct(tab, "Low roller", "No direction")
  expect tab.count(css(".chart .braking")) == 0 and not tab.is_visible("Engine braking")
}
