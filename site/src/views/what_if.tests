import test_tabs { css, open_tab }
import ../drawing/layout { Layout }
import ../drawing/paths { pitch }
import ../drawing/pictures
import ../rules/examples
import ../rules/transmission { Link, Transmission }
import ../steps { dots, drive, first_example, ratios, simpson, start, toggle_flag }

with test_tabs

test "a suspect can be shown failed, and loses just the gears that slipped" {
  tab = open_tab("/")
  tab.click("Show Sun shell failed")
  (first, third) = ("3.059 : 1", "1.000 : 1")
  expect ratios(tab) == [first, first, third, third, first, "Output free"]
  expect tab.is_visible(
    "What if Sun shell failed? That would lose Reverse. 2nd would drop to 52/17, which is 1st. "
      + "4th would drop to 1, which is 3rd, and lose its engine braking."
  )
  expect tab.is_visible("Speeds in 2nd, with Sun shell failed")

  // Those are the shaft's two legs.
  expect tab.count(css(".wire.failed")) == 2
  expect tab.texts(css(".chart .ratio"))[1] == "13/8 1.625"
  tab.click("Repair")
  expect ratios(tab)[1] == "1.625 : 1" and tab.count(css(".failed")) == 0
}

test "a pair can be shown failed, which loads the roller in 2nd and leaves the chart alone" {
  tab = drive(simpson, ["2nd lower gear", "3rd slips"])
  tab.click("Show Direct clutch and Kickdown band failed")
  expect tab.texts(css(".what-if p")) == [
    "What if Direct clutch and Kickdown band failed? That would lose Reverse. "
      + "2nd would drop to 76/31, which is 1st, and lose its engine braking. "
      + "3rd would drop to 76/31, which is 1st, and lose its engine braking.",
  ]
  expect tab.texts(css(".shifter [aria-selected=true] strong, .readout strong")) == ["2nd", "76/31"]
  expect tab.count(css(".element.holding[aria-label='Low roller']")) == 1
  expect dots(tab, "Low roller") == ["1st", "Manual 1st"]
}

test "any part can be failed by a click or a key, and mended by another" {
  tab = open_tab("/")
  overrun = css(".element text", text: "Overrun")
  tab.click(overrun)
  expect tab.is_visible(
    "What if Overrun clutch failed? Manual 1st would keep its ratio, but lose its engine braking."
  )
  tab.press_in(css(".element[aria-label='Low roller']"), "enter")
  tab.click(overrun)
  expect tab.is_visible("What if Low roller failed? That would lose 1st.")
}

test "without its 2-4 band, the four-speed stays in first, and in third" {
  tab = start(first_example)
  tab.click(css(".element text", text: "2-4 band"))
  expect tab.texts(css(".what-if p")) == [
    "What if 2-4 band failed? 2nd would drop to 52/17, which is 1st. "
      + "4th would drop to 1, which is 3rd, and lose its engine braking.",
  ]
  expect ratios(tab)
    == ["3.059 : 1", "3.059 : 1", "1.000 : 1", "1.000 : 1", "3.059 : 1", "−2.294 : 1"]
}

test "a failure that costs nothing says so" {
  tab = start(first_example)
  tab.click("Overrun clutch in Manual 1st")
  tab.click(css(".element text", text: "Overrun"))
  expect tab.is_visible("What if Overrun clutch failed? No gear would be lost.")
}

test "a supposed failure doesn't follow the rebuilder to other work" {
  tab = open_tab("/")
  tab.click("Show Rear gearset failed")
  expect tab.count(css(".failed")) == 3
  for name in each(["Draw"][..], ["New", simpson][..]) { tab.click(name) }
  expect tab.count(css(".failed")) == 0
}

test "undoing a flag leaves a supposed failure, and its ratios, as they were" {
  tab = open_tab("/")
  toggle_flag(tab, "Sun shell")
  for name in ["Road test", "Show Sun shell failed", "Undo"] { tab.click(name) }
  expect tab.count(css(".weak-spot")) == 0 and ratios(tab)[5] == "Output free"
}

test "a click on a shaft gets through the zoomable frame" {
  tab = open_tab("/")
  tab.resize(1440, 900)

  // The sun shell leaves the reverse drum straight down.
  drum = tab.bounding_box(css(".point text", text: "Reverse drum"))
  stage = tab.bounding_box(css(".stage"))
  tab.point_at(css(".stage"), drum.x + drum.width / 2.0 - stage.x, drum.y + 40.0 - stage.y)
  tab.pointer_down()
  tab.pointer_up()
  expect tab.has_text(css(".what-if"), "What if Sun shell failed?")
}

test "a click on a shaft fails that shaft, though a brake's wire runs along it" {
  tab = open_tab("/")
  tab.resize(1440, 900)

  // The reaction shaft runs down between the gearsets, from the front ring to the rear carrier.
  ring = tab.bounding_box(css(".point text", text: "Ring 70"))
  stage = tab.bounding_box(css(".stage"))
  tab.point_at(css(".stage"), ring.x + ring.width / 2.0 + 86.0 - stage.x, ring.y + 35.0 - stage.y)
  tab.pointer_down()
  tab.pointer_up()
  expect tab.has_text(css(".what-if"), "What if Reaction shaft failed?")
}

test "a shaft can be failed from the keyboard" {
  tab = open_tab("/")
  tab.press_in("Reaction shaft", "enter")
  expect tab.is_visible(
    "What if Reaction shaft failed? That would lose 1st, 2nd and Manual 1st, and the engine braking "
      + "in Manual 1st. "
      + "4th would drop to 1, which is 3rd, and lose its engine braking."
  )
}

test "every clutch, brake and shaft can be failed by one key, and mended by another" {
  set_time_limit(3m)
  unit = examples.all()[each(0..4)]
  tab = start(unit.name)
  for link in unit.links {
    target = css(".diagram [role=button][aria-label='{link.name}']")
    tab.press_in(target, "enter")
    expect tab.has_text(css(".what-if"), "What if {link.name} failed?")
    tab.press_in(target, "space")
  }

  expect tab.count(css(".failed")) == 0
}

// The middle of one of the shaft's steps, in the diagram's pixels. It's clear of the symbols at
// each end and of other shafts, and has as many other wires on it as any such step has.
fn busiest_spot(unit: Transmission, plan: Layout, shaft: Link) -> (F64, F64) {
  wires = plan.nets.flat_map(net => net.wires)
  course = pictures.course(plan, shaft)
  steps = course[2..course.size - 2].map(step => (step.from, step.to))
  crowds = steps.map(((a, b)) => (a, b, wires.filter(it => it.cells.has(a) and it.cells.has(b))))
  own = crowds.filter(it => it.2.count(wire => unit.is_hard_part(:link(wire.link))) == 1)
  (a, b, _) = own.max_by(it => it.2.size) else panic("a shaft has a step of its own")
  (F64((a.x + b.x) * pitch) / 2.0, F64((a.y + b.y) * pitch) / 2.0)
}

test "a click on any shaft of any example fails that shaft" {
  set_time_limit(3m)
  unit = examples.all()[each(0..4)]
  plan = layout.of(unit)
  tab = start(unit.name)
  tab.resize(1440, 900)
  for shaft in unit.links.filter(link => link.kind == :shaft) {
    // The centerline starts at the diagram's left edge, and runs along its whole width.
    (frame, axis) = (tab.bounding_box(css(".stage")), tab.bounding_box(css(".centerline")))
    scale = axis.width / F64(plan.placed.width * pitch)
    (x, y) = busiest_spot(unit, plan, shaft)
    above = (F64(plan.placed.axis_row * pitch) - y) * scale
    tab.point_at(css(".stage"), axis.x + x * scale - frame.x, axis.y - above - frame.y)
    tab.pointer_down()
    tab.pointer_up()
    expect tab.has_text(css(".what-if"), "What if {shaft.name} failed?")
    tab.click("Repair")
  }
}
