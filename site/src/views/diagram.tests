import test_tabs { BrowserTab, css, open_tab }
import ../drawing/pictures { Step, member_width }
import ../rules/examples
import ../rules/transmission { Link }
import ../steps {
  add_drum, draw, eight_speed, exact_ratios, first_example, open_row, saved, shift, simpson,
  six_speed, start,
}

with test_tabs

type Color = gray | red | power | held

// The color that's painted last on a step of a wire.
fn color_of(tab: BrowserTab, step: Step) -> Color {
  (a, b) = (paths.position(step.from), paths.position(step.to))
  on_step = ":is([d*='{a}L{b}'], [d*='{b}L{a}'])"
  if tab.count(css(".loaded.driving{on_step}")) > 0 { return :power }
  if tab.count(css(".loaded.holding{on_step}")) > 0 { return :held }
  if tab.count(css(".wire.failed{on_step}")) > 0 { return :red }
  expect tab.count(css(".wire{on_step}")) > 0
  :gray
}

fn colors(tab: BrowserTab, steps: [Step]) -> List<Color> {
  found = steps.map(step => color_of(tab, step))
  Color.all.filter(color => found.has(color))
}

fn link_named(tab: BrowserTab, name: Str) -> Link {
  saved(tab).unit().links.first_where(it => it.name == name) else panic("no link is named {name}")
}

// The colors that a link's wires have, from end to end.
fn colors_along(tab: BrowserTab, name: Str) -> List<Color> {
  colors(tab, pictures.course(layout.of(saved(tab).unit()), link_named(tab, name)))
}

fn colors_in_span(tab: BrowserTab, name: Str) -> List<Color> {
  span = pictures.own_span(layout.of(saved(tab).unit()), link_named(tab, name))
  expect span.length >= member_width / 2
  colors(tab, span.steps)
}

fn toggle_failure(tab: BrowserTab, name: Str) {
  tab.press_in(css(".diagram [role=button][aria-label='{name}']"), "enter")
}

fn ratio(tab: BrowserTab) -> Text { tab.texts(css(".readout strong")).join("") }

test "the 8-speed's power doesn't pass through its P4 sun shaft in 1st or 3rd, failed or not" {
  tab = start(eight_speed)
  (gear, expected) = each(("1st", "108/23"), ("3rd", "162/77"))
  shift(tab, gear)
  toggle_failure(tab, "P4 sun shaft")
  expect ratio(tab) == expected and colors_in_span(tab, "P4 sun shaft") == [:red]
  expect colors_along(tab, "Clutch C") == [:power]
  tab.click("Repair")
  expect colors_in_span(tab, "P4 sun shaft") == [:gray]
  shift(tab, "4th")
  expect colors_in_span(tab, "P4 sun shaft") == [:power]
}

test "the 3-speed's Reverse gets past a failed Front carrier spline" {
  tab = start(simpson)
  shift(tab, "Reverse")
  toggle_failure(tab, "Front carrier spline")
  expect ratio(tab) == "−31/14" and colors_in_span(tab, "Front carrier spline") == [:red]
  expect colors_along(tab, "Rear ring spline") == [:power]
}

test "the 4-speed's Reverse is held without its Reaction shaft" {
  tab = start(first_example)
  shift(tab, "Reverse")
  toggle_failure(tab, "Reaction shaft")
  expect ratio(tab) == "−39/17" and colors_in_span(tab, "Reaction shaft") == [:red]
  expect colors_along(tab, "Low-reverse brake") == [:held]
}

test "every shaft of every example is red in its own span when it has failed, in every gear" {
  set_time_limit(3m)
  unit = examples.all()[each(0..4)]
  drawn = layout.of(unit)
  tab = start(unit.name)
  for shaft in pictures.bare_shafts(unit) {
    span = pictures.own_span(drawn, shaft)
    expect span.length >= member_width / 2
    toggle_failure(tab, shaft.name)
    for gear in unit.gears {
      shift(tab, gear.name)
      expect colors(tab, span.steps) == [:red]
    }

    tab.click("Repair")
  }
}

test "the span of a shaft to the case is its symbol, which has just a shaft's colors" {
  tab = start(six_speed)
  symbol = ".element[aria-label='Stator support']"
  expect tab.count(css("{symbol}.holding")) == 1
  toggle_failure(tab, "Stator support")
  expect tab.count(css("{symbol}.failed")) == 1
  tab.click("Repair")

  // Whatever is applied and has no load is white, and not gray.
  shift(tab, "6th")
  expect tab.count(css("{symbol}.idle:not(.applied)")) == 1
}

fn rewire(tab: BrowserTab, name: Str, end: Str, to: Str) {
  open_row(tab, name)
  tab.type(end, to)
}

test "the 6-speed's Shared carrier holds from end to end, by way of a drum" {
  tab = start(six_speed)
  add_drum(tab)
  rewire(tab, "Shared carrier", "To", "Drum 1")
  draw(tab, "Shaft", "Drum 1", "Small carrier")
  expect ratio(tab) == "9180/2201"
  for shaft in ["Shared carrier", "Shaft 1"] { expect colors_along(tab, shaft) == [:held] }
  expect colors_in_span(tab, "Shared ring") == [:gray]
}

test "the 4-speed's Reaction shaft holds from end to end where it could share the load" {
  tab = start(first_example)
  add_drum(tab)
  rewire(tab, "Reaction shaft", "From", "Drum 1")
  draw(tab, "Shaft", "Drum 1", "Front ring")
  rewire(tab, "Low roller", "From", "Drum 1")
  shift(tab, "Manual 1st")
  expect ratio(tab) == "52/17"
  for shaft in ["Reaction shaft", "Shaft 1"] { expect colors_along(tab, shaft) == [:held] }
  shift(tab, "1st")
  expect ratio(tab) == "52/17" and colors_along(tab, "Shaft 1") == [:held]
  expect colors_in_span(tab, "Reaction shaft") == [:gray]
}

test "the diagram colors what drives, what holds, and what's applied for nothing" {
  tab = open_tab("/")
  shift(tab, "4th")
  expect tab.texts(css(".element.driving text")) == ["3-4 clutch"]
  expect tab.texts(css(".element.holding text")) == ["2-4 band"]
  expect tab.texts(css(".element.applied.idle text")) == ["Forward", "clutch"]
  expect tab.texts(css(".point.holding text")) == ["Reverse drum", "Sun 34"]
}

test "wires are drawn as held only in a gear that holds something" {
  tab = open_tab("/")

  // There's one of these for each point that has a load on its wires.
  (held, driven) = (css(".loaded.holding[d^=M]"), css(".loaded.driving[d^=M]"))
  expect (tab.count(held), tab.count(driven)) == (2, 5)
  shift(tab, "3rd")
  expect (tab.count(held), tab.count(driven)) == (0, 6)
}

test "a clutch that bridges two balanced paths is drawn as carrying power" {
  set_time_limit(2m)
  tab = start("Blank drawing")
  for _ in 0..2 { add_drum(tab) }
  for drum in ["Drum 1", "Drum 2"] { draw(tab, "Clutch", "Input", drum) }
  for drum in ["Drum 1", "Drum 2"] { draw(tab, "Clutch", drum, "Output") }
  draw(tab, "Clutch", "Drum 1", "Drum 2")
  clutches = List.filled_by(5, at => "Clutch {at + 1}")
  for clutch in clutches { tab.click("{clutch} in Gear 1") }
  expect exact_ratios(tab) == ["1"] and tab.texts(css(".element.driving text")) == clutches

  // With one drum's two clutches off, the bridge leads nowhere.
  for clutch in ["Clutch 2", "Clutch 4"] { tab.click("{clutch} in Gear 1") }
  expect tab.texts(css(".element.applied.idle text")) == ["Clutch 5"]
}

test "the diagram is as wide as its stage" {
  tab = open_tab("/")
  tab.resize(each(390, 1440), 900)
  expect (tab.bounding_box(css(".diagram")).width - tab.bounding_box(css(".stage")).width).abs()
    < 1.0
}
