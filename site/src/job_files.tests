import test_tabs { open_tab }
import ./rules/examples
import ./steps { carry_elsewhere, open_file, ratios, simpson, start }

with test_tabs

test "a transmission and its road test can be carried to another browser" {
  tab = start(simpson)
  tab.click("2nd slips")
  other = carry_elsewhere(tab)
  expect ratios(other) == ratios(tab) and other.attribute("2nd slips", "aria-pressed") == "true"
}

test "a file that's damaged changes nothing" {
  good = json.encode(examples.simpson())
  tab = open_tab("/")
  open_file(
    tab,
    each("", "[1]", good.replace(`"ring":62`, `"ring":28`), good.replace(`"id":1,`, `"id":0,`)),
  )
  expect tab.is_visible("That file isn't a transmission that was saved from this page.")
  expect tab.is_disabled("Undo")
}

test "a file with a blank title, a blank gear name or the same tick twice is refused" {
  (good, bad) = each((simpson, " "), ("Manual 1st", ""), ("[0,2]", "[0,2,0]"))
  tab = open_tab("/")
  open_file(tab, json.encode(examples.simpson()).replace(good, bad))
  expect tab.is_visible("That file isn't a transmission that was saved from this page.")
  expect tab.is_disabled("Undo")
}
