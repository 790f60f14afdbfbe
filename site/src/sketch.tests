import test_tabs { BrowserTab, css, wait }
import ./steps { add_drum, add_job, draw, point, ratios, saved, start }

with test_tabs

fn wire_count(tab: BrowserTab) -> Int { tab.count(css(".diagram .wire")) }

test "a two-speed transmission can be drawn, ticked and diagnosed from nothing" {
  tab = start("Blank drawing")
  draw(tab, "Shaft", "Input", "P1 sun")
  tab.drag(point("P1 carrier"), point("Output"))
  draw(tab, "Clutch", "Input", "P1 ring")
  tab.click("Band")
  tab.press_in(point("P1 ring"), "enter")
  tab.click("Add gear")
  tab.click("Band 1 in Gear 1")
  tab.click("Clutch 1 in Gear 2")
  expect ratios(tab) == ["3.400 : 1", "1.000 : 1"]
  tab.click("Road test")
  tab.click("Gear 1 works")
  tab.click("Gear 2 slips")
  expect tab.texts(css(".suspects h3")) == ["Clutch 1"]
  expect tab.count(css(".handle")) == 0
}

test "a link that's interrupted is forgotten" {
  tab = start("Blank drawing")
  add_drum(tab)
  tab.click(point("Drum 1"))
  expect tab.is_visible("Now click what Drum 1 joins. Escape cancels.")
  match each(0..5) {
    0 => tab.press("escape")
    1 => tab.press_in(point("Drum 1"), "enter")
    2 => tab.click("Undo")
    3 => tab.click("Clutch")
    else => for name in ["Road test", "Draw"] { tab.click(name) }
  }

  tab.click(point("Input"))
  expect wire_count(tab) == 0 and tab.is_visible("Now click what Input joins. Escape cancels.")
}

test "a drag that ends on nothing draws nothing, then or later" {
  tab = start("Blank drawing")
  tab.drag(point("Input"), css("h1"))
  tab.drag(css("h1"), point("Output"))
  expect wire_count(tab) == 0
}

test "a double click draws one brake" {
  tab = start("Blank drawing")
  tab.click("Brake")
  tab.double_click(point("Input"))
  expect wire_count(tab) == 1 and tab.is_disabled("Zoom out")
}

test "the same shaft can't be drawn twice" {
  tab = start("Blank drawing")
  draw(tab, "Shaft", "Case", "P1 sun")
  draw(tab, "Shaft", "P1 sun", "Case")
  expect wire_count(tab) == 1 and tab.is_visible("A shaft already joins those two.")
}

test "on a phone, the page fits, and taps draw in the zoomed diagram" {
  tab = test_tabs.open_blank_tab()
  tab.add_touch_screen()
  tab.resize(390, 800)
  tab.visit("/")
  expect not tab.overflows_horizontally(css("html"))
  for name in ["New", "Blank drawing", "Zoom in"] { tab.tap(name) }
  wait(1s)
  tab.tap(point("P1 sun"))
  tab.tap(point("P1 ring"))
  expect tab.is_visible("P1 sun to P1 ring")
}

fn touch_screen(width: Int, height: Int) -> BrowserTab {
  tab = test_tabs.open_blank_tab()
  tab.add_touch_screen()
  tab.resize(width, height)
  tab.visit("/")
  for name in ["New", "Blank drawing"] { tab.tap(name) }
  tab
}

fn put_finger(tab: BrowserTab, target: Str, finger: Int = 1) {
  box = tab.bounding_box(target)
  tab.finger_down(target, box.width / 2.0, box.height / 2.0, finger: finger)
}

fn slide_finger(tab: BrowserTab, target: Str) {
  box = tab.bounding_box(target)
  tab.finger_move(target, box.width / 2.0, box.height / 2.0)
}

fn drag_finger(tab: BrowserTab, from: Str, to: Str) {
  put_finger(tab, from)
  slide_finger(tab, to)
  tab.finger_up()
}

// What each link is called, and what it joins.
fn links(tab: BrowserTab) -> List<Text> {
  unit = saved(tab).unit()
  unit.links.map(it => "{it.name}: {unit.point_name(it.from)} to {unit.point_name(it.to)}")
}

const empty_place = css(".caption", text: "P1")

test "a finger draws by dragging from one end to the other, or by tapping each" {
  tab = touch_screen(390, 800)
  tab.tap(css(".tools button", text: "Shaft"))
  drag_finger(tab, point("Input"), point("Output"))
  expect links(tab) == ["Shaft 1: Input to Output"] and ratios(tab) == ["1.000 : 1"]
  drag_finger(tab, point("Input"), empty_place)
  expect links(tab).size == 1
  for target in [css(".tools button", text: "Clutch"), point("Input"), point("P1 sun")] {
    tab.tap(target)
  }

  expect links(tab) == ["Shaft 1: Input to Output", "Clutch 1: Input to P1 sun"]
}

test "a finger draws just what a mouse does, with every tool and in every direction" {
  set_time_limit(3m)
  (touched, clicked) = (touch_screen(800, 700), test_tabs.open_tab("/", browser: "desk"))
  clicked.resize(800, 700)
  add_job(clicked, "Blank drawing")
  button = css(".tools button", text: Kind.all[each(0..Kind.all.size)].label)
  touched.tap(button)
  clicked.click(button)
  for (from, to) in [
    (point("P1 ring"), point("P1 sun")),
    (point("Output"), point("P1 carrier")),
    (point("Input"), empty_place),
    (empty_place, point("Output")),
    (point("P1 sun"), css("h1")),
    (point("P1 ring"), point("Case")),
    (point("Case"), point("Input")),
  ] {
    drag_finger(touched, from, to)
    clicked.drag(from, to)
    expect links(touched) == links(clicked)
    expect touched.texts(css(".hint")) == clicked.texts(css(".hint"))
  }

  expect links(touched).size >= 2
}

test "a line follows the finger, even in the zoomed diagram, until it's lifted or interrupted" {
  tab = touch_screen(390, 800)
  tab.tap("Zoom in")
  wait(1s)
  put_finger(tab, point("P1 ring"))
  slide_finger(tab, point("P1 sun"))
  expect tab.count(css(".rubber-band")) == 1
  is_lifted = each(true, false)
  if is_lifted { tab.finger_up() } else { tab.cancel_touch() }
  expect tab.count(css(".rubber-band, .handle[aria-pressed=true]")) == 0
  expect links(tab).size == if is_lifted { 1 } else { 0 }
}

test "a second finger doesn't change what the first one draws" {
  tab = touch_screen(800, 700)
  put_finger(tab, point("Input"))
  put_finger(tab, each(point("P1 ring"), empty_place), finger: 2)
  tab.finger_up(finger: 2)
  slide_finger(tab, point("Output"))
  tab.finger_up()
  expect links(tab) == ["Shaft 1: Input to Output"]
}

test "a finger that starts on an empty place scrolls the page, or moves the zoomed diagram" {
  tab = touch_screen(390, 800)
  if each(false, true) { tab.tap("Zoom in") }
  wait(1s)
  if each(false, true) { tab.tap(point("P1 ring")) }
  wait(1s)
  (frame, before) = (css(".zoomable-frame"), tab.bounding_box(point("P1 sun")))
  tab.finger_down(frame, 100.0, 130.0)
  tab.finger_move(frame, 100.0, 70.0)
  tab.finger_up()
  wait(1s)
  expect tab.bounding_box(point("P1 sun")).y < before.y - 20.0 and links(tab).is_empty()
}

test "a tap that wobbles still picks an end" {
  tab = touch_screen(800, 700)
  tab.finger_down(point("Input"), 20.0, 10.0)
  tab.finger_move(point("Input"), 24.0, 12.0)
  tab.finger_up()
  expect tab.is_visible("Now click what Input joins. Escape cancels.")
}
