import test_tabs { BrowserTab, css, open_tab }
import ./rules/examples
import ./steps { ratios, simpson, start }

with test_tabs

fn open_text(text: Str) -> BrowserTab {
  tab = open_tab("/", browser: "another shop")
  tab.add_file("job.json", "application/json", text.bytes)
  tab.type(css("input[type=file]"), "job.json")
  tab
}

test "a transmission and its road test can be carried to another browser" {
  tab = start(simpson)
  tab.click("2nd slips")
  tab.click("Save to a file")
  other = open_text(tab.downloads()[0].text())
  expect ratios(other) == ratios(tab) and other.attribute("2nd slips", "aria-pressed") == "true"
}

test "a file that's damaged changes nothing" {
  good = json.encode(examples.simpson())
  tab = open_text(
    each("", "[1]", good.replace(`"ring":62`, `"ring":28`), good.replace(`"id":1,`, `"id":0,`))
  )
  expect tab.is_visible("That file isn't a transmission that was saved from this page.")
  expect tab.is_disabled("Undo")
}

test "a file with a blank title, a blank gear name or the same tick twice is refused" {
  (good, bad) = each((simpson, " "), ("Manual 1st", ""), ("[0,2]", "[0,2,0]"))
  tab = open_text(json.encode(examples.simpson()).replace(good, bad))
  expect tab.is_visible("That file isn't a transmission that was saved from this page.")
  expect tab.is_disabled("Undo")
}
