// Steps that the page's tests share.
import json
import test_tabs { BrowserTab, css, open_blank_tab, open_tab, role }
import ./rules/examples
import ./rules/jobs { Jobs }
import ./rules/transmission { Transmission }

pub const simpson = "Simpson 3-speed (727 type)"
pub const first_example = "GM 4-speed (4L60-E type)"
pub const six_speed = "Lepelletier 6-speed (6HP type)"
pub const eight_speed = "ZF 8-speed (8HP type)"

// Adds a job from the New menu.
pub fn add_job(tab: BrowserTab, name: Str) {
  tab.click("New")
  tab.click(css("[role=menuitem]", text: name))
}

pub fn start(name: Str) -> BrowserTab {
  tab = open_tab("/")
  add_job(tab, name)
  tab
}

// Starts a fresh example, and presses these marks.
pub fn drive(example: Str, marks: [Str]) -> BrowserTab {
  tab = start(example)
  for mark in marks { tab.click(mark) }
  tab
}

pub const van = Transmission { ..examples.simpson(), name: "Van" }
pub const taxi = Transmission { ..van, name: "Taxi" }
pub const truck = Transmission { ..examples.four_speed(), name: "Truck" }

// Its Front ring has 5 teeth.
pub const damaged_taxi = json.encode(taxi).replace_first(`"ring":62`, `"ring":5`)

// What the page saves for jobs that have these texts.
pub fn jobs_text(jobs: [Text], open: Int) -> Text {
  "\{\"units\":[{jobs.join(",")}],\"open\":{open}}"
}

// Opens the page in a browser that has this text saved as its jobs.
pub fn start_with(saved: Str) -> BrowserTab {
  tab = open_blank_tab()
  tab.store(:local, "jobs", saved)
  tab.visit("/")
  tab
}

pub fn saved(tab: BrowserTab) -> Jobs { json.decode<Jobs>(tab.stored(:local, "jobs") else "") }

pub fn open_file(tab: BrowserTab, text: Str) {
  tab.add_file("job.json", "application/json", text.bytes)
  tab.type(css("input[type=file]"), "job.json")
}

// Saves the open job to a file, and opens that in another browser.
pub fn carry_elsewhere(tab: BrowserTab) -> BrowserTab {
  tab.click("Save to a file")
  other = open_tab("/", browser: "another shop")
  open_file(other, tab.downloads()[0].text())
  other
}

pub fn title(tab: BrowserTab) -> Text { tab.texts(css(".job-menu")).join("") }

pub fn job_names(tab: BrowserTab) -> List<Text> {
  tab.click(css(".job-menu"))
  names = tab.texts(css("[role=menuitemradio]"))
  tab.press("escape")
  names
}

pub fn open_job(tab: BrowserTab, name: Str) {
  tab.click(css(".job-menu"))
  tab.click(css("[role=menuitemradio]", text: name))
}

pub fn choose_delete(tab: BrowserTab) {
  tab.click(css(".job-menu"))
  tab.click("Delete this transmission")
}

pub fn delete_open(tab: BrowserTab) {
  choose_delete(tab)
  tab.click("Delete")
}

// The toasts that are showing.
pub fn messages(tab: BrowserTab) -> List<Text> {
  tab.texts(css("[data-kind]")).map(it => it.trim_suffix(" ×"))
}

pub fn enter(tab: BrowserTab, field: Str, text: Str) {
  tab.type(field, text)
  tab.press("enter")
}

pub fn shift(tab: BrowserTab, gear: Str) { tab.click(css(".shifter strong", text: gear)) }

pub fn ratios(tab: BrowserTab) -> List<Text> { tab.texts(css(".shifter small")) }

// A point's handle in the diagram.
pub fn point(name: Str) -> Text { css(".handle[aria-label='{name}']") }

pub fn draw(tab: BrowserTab, tool: Str, from: Str, to: Str) {
  tab.click(css(".tools button", text: tool))
  tab.click(point(from))
  tab.click(point(to))
}

pub fn add_drum(tab: BrowserTab) {
  tab.click("Draw")
  tab.click(css(".toolbox button", text: "Drum"))
}

pub fn open_row(tab: BrowserTab, name: Str) {
  tab.click("Draw")
  if tab.attribute("Edit {name}", "aria-expanded") != "true" { tab.click("Edit {name}") }
}

// Opens a one-way in the list of parts, and chooses its direction.
pub fn direct(tab: BrowserTab, name: Str, direction: Str) {
  open_row(tab, name)
  tab.type("Direction", direction)
}

// Opens a part in the list, and puts its flag on or takes it off.
pub fn toggle_flag(tab: BrowserTab, name: Str) {
  open_row(tab, name)
  tab.click("Weak spot")
}

pub fn exact_ratios(tab: BrowserTab) -> List<Text> { tab.texts(css(".ratio strong, .ratio.badge")) }

pub fn suspects(tab: BrowserTab) -> List<Text> { tab.texts(css(".suspects h3")) }

// The gears that have a dot in a one-way's column.
pub fn dots(tab: BrowserTab, one_way: Str) -> List<Text> {
  tab.texts(css(".shifter strong"))
    .filter(gear => tab.is_visible(role(:img, "{one_way} is loaded in {gear}")))
}

// Each suspect that shows, after its place. Two may have the same name.
pub fn ranking(tab: BrowserTab) -> List<Text> {
  names = suspects(tab)
  List.filled_by(names.size, at => {
    place = tab.attribute(css(".suspects li:nth-child({at + 1}) h3"), "data-place")
    "{place else ""}. {names[at]}"
  })
}

// Van, a damaged Taxi and Truck.
pub fn three_jobs(open: Int) -> Text {
  jobs_text([json.encode(van), damaged_taxi, json.encode(truck)], open)
}

pub fn unreadable_notice(tab: BrowserTab) -> Text {
  tab.texts(css(".alert.unreadable p")).join(" ")
}

pub fn unreadable_text(tab: BrowserTab) -> Text {
  tab.click("Save the unreadable text")
  tab.downloads().last()?.text() else panic("no file was saved")
}
