import test_tabs
import ./steps { first_example, open_job, ratios, simpson, start, title }

with test_tabs

test "a new transmission is kept beside the old one, and both outlast a reload" {
  tab = start(simpson)
  tab.reload()
  expect title(tab) == simpson and ratios(tab)[0] == "2.452 : 1"
  open_job(tab, first_example)
  expect ratios(tab)[0] == "3.059 : 1"
}

test "a second copy of an example gets a name of its own" {
  expect title(start(first_example)) == "{first_example} 2"
}
