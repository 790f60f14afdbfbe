// Steps that the page's tests share.
import test_tabs { BrowserTab, css, open_tab }

pub const simpson = "Simpson 3-speed (727 type)"

pub fn start(name: Str) -> BrowserTab {
  tab = open_tab("/")
  tab.click("New")
  tab.click(css("[role=menuitem]", text: name))
  tab
}

pub fn shift(tab: BrowserTab, gear: Str) { tab.click(css(".shifter strong", text: gear)) }

pub fn ratios(tab: BrowserTab) -> List<Text> { tab.texts(css(".shifter small")) }
