// Steps that the page's tests share.
import test_tabs { BrowserTab, css, open_tab }

pub const simpson = "Simpson 3-speed (727 type)"

pub fn start(name: Str) -> BrowserTab {
  tab = open_tab("/")
  tab.click("New")
  tab.click(css("[role=menuitem]", text: name))
  tab
}

pub fn shift(tab: BrowserTab, gear: Str) { tab.click(css(".shifter strong", text: gear)) }

pub fn ratios(tab: BrowserTab) -> List<Text> { tab.texts(css(".shifter small")) }

// A point's handle in the diagram.
pub fn point(name: Str) -> Text { css(".handle[aria-label='{name}']") }

pub fn draw(tab: BrowserTab, tool: Str, from: Str, to: Str) {
  tab.click(css(".tools button", text: tool))
  tab.click(point(from))
  tab.click(point(to))
}
