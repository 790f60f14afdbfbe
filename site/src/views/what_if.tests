import test_tabs { css, open_tab }
import ../steps { ratios, simpson }

with test_tabs

test "a suspect can be shown failed, and loses just the gears that slipped" {
  tab = open_tab("/")
  tab.click("Show Sun shell failed")
  free = "Output free"
  expect ratios(tab) == ["3.059 : 1", free, "1.000 : 1", free, "3.059 : 1", free]
  expect tab.is_visible("What if Sun shell failed? That would lose 2nd, 4th and Reverse.")
  expect tab.is_visible("Speeds in 2nd, with Sun shell failed")
  expect tab.count(css(".wire.failed")) == 1
  expect tab.texts(css(".chart .ratio"))[1] == "13/8 1.625"
  tab.click("Repair")
  expect ratios(tab)[1] == "1.625 : 1" and tab.count(css(".failed")) == 0
}

test "any part can be failed by a click or a key, and mended by another" {
  tab = open_tab("/")
  overrun = css(".element text", text: "Overrun")
  tab.click(overrun)
  expect tab.is_visible("What if Overrun clutch failed? No gear would be lost.")
  tab.press_in(css(".element[aria-label='Low roller']"), "enter")
  tab.click(overrun)
  expect tab.is_visible("What if Low roller failed? That would lose 1st.")
}

test "a supposed failure doesn't follow the rebuilder to other work" {
  tab = open_tab("/")
  tab.click("Show Rear gearset failed")
  expect tab.count(css(".failed")) == 3
  for name in each(["Draw"][..], ["New", simpson][..]) { tab.click(name) }
  expect tab.count(css(".failed")) == 0
}

test "a click on a shaft gets through the zoomable frame" {
  tab = open_tab("/")
  tab.resize(1440, 900)

  // The sun shell leaves the reverse drum straight down.
  drum = tab.bounding_box(css(".point text", text: "Reverse drum"))
  stage = tab.bounding_box(css(".stage"))
  tab.point_at(css(".stage"), drum.x + drum.width / 2.0 - stage.x, drum.y + 40.0 - stage.y)
  tab.pointer_down()
  tab.pointer_up()
  expect tab.has_text(css(".what-if"), "What if Sun shell failed?")
}

test "a click on a shaft fails that shaft, though a brake's wire runs along it" {
  tab = open_tab("/")
  tab.resize(1440, 900)

  // The reaction shaft runs down between the gearsets, from the front ring to the rear carrier.
  ring = tab.bounding_box(css(".point text", text: "Ring 70"))
  stage = tab.bounding_box(css(".stage"))
  tab.point_at(css(".stage"), ring.x + ring.width / 2.0 + 53.0 - stage.x, ring.y + 35.0 - stage.y)
  tab.pointer_down()
  tab.pointer_up()
  expect tab.has_text(css(".what-if"), "What if Reaction shaft failed?")
}

test "a shaft can be failed from the keyboard" {
  tab = open_tab("/")
  tab.press_in("Reaction shaft", "enter")
  expect tab.is_visible("What if Reaction shaft failed? That would lose 1st, 4th and Manual 1st.")
}
