import test_tabs { BrowserTab, css }
import ../steps { shift, simpson, start }

with test_tabs

fn column(tab: BrowserTab, number: Int) -> Text {
  tab.texts(css(".speeds tbody tr > :nth-child({number})")).join("; ")
}

test "the table has every member's speed, exactly and in rpm" {
  tab = start(simpson)
  shift(tab, "Reverse")
  expect column(tab, 1)
    == "Input; Front sun; Front carrier; Front ring; Rear sun; Rear carrier; Rear ring; Output"
  expect column(tab, 2) == "1; 1; −14/31; −1064/961; 1; held; −14/31; −14/31"
  tab.type("Input rpm", "3100")
  expect column(tab, 3) == "3,100; 3,100; −1,400; −3,432; 3,100; 0; −1,400; −1,400"
  expect tab.count(css(".speed-bar.backward")) == 4
  expect tab.attribute(css(".speeds tr:nth-child(3) .speed-bar div"), "style")?.contains("20%")
    == true
}

test "the input's speed can be from 0 to 99,999 rpm, and a higher one empties just that column" {
  tab = start(simpson)
  tab.type("Input rpm", "99999")
  expect column(tab, 3) == "99,999; −90,319; 40,789; 99,999; −90,319; 0; 40,789; 40,789"
  tab.type("Input rpm", "0")
  expect column(tab, 3) == "0; 0; 0; 0; 0; 0; 0; 0"
  tab.type("Input rpm", "100000")
  expect column(tab, 3).replace("; ", "") == ""
  expect column(tab, 2) == "1; −961/1064; 31/76; 1; −961/1064; held; 31/76; 31/76"
}

test "a member that nothing settles is given no speed" {
  tab = start(simpson)
  tab.click("Direct clutch in Neutral")
  expect column(tab, 2) == "1; 1; free; free; 1; free; free; free"
  tab.click("Kickdown band in 3rd")
  expect tab.count(css(".speeds .muted", text: "not driven")) == 8
}
