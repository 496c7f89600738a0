// Steps and questions that the page's tests share. Their plans are in plans.tests.
import json
import test_tabs { BoundingBox, BrowserTab, TabStorageArea, css, open_blank_tab, open_tab }
import ./rules/examples { Example }
import ./rules/plan { Plan }

// Opening the page

// Opens the page with this text already in the browser's storage.
pub fn open_after(area: TabStorageArea, key: Str, text: Str) -> BrowserTab {
  tab = open_tab("/")
  tab.store(area, key, text, is_heard: false)
  tab.reload()
  tab
}

pub fn open_with(plan: Plan) -> BrowserTab { open_after(:unsent, "plan", json.encode(plan)) }

pub fn touch_screen(width: Int, height: Int) -> BrowserTab {
  tab = open_blank_tab()
  tab.add_touch_screen()
  tab.resize(width, height)
  tab.visit("/")
  tab
}

// Working its controls

pub const switch = "Stop only at keyframes"

pub fn open_example(tab: BrowserTab, title: Str) {
  tab.click("Examples")
  tab.click(title)
}

// Puts the pointer on one of the timeline's rows, at a time in seconds. The timeline is 15 seconds
// across for the first example.
pub fn point_on(tab: BrowserTab, row: Str, seconds: F64, across: F64 = 15.0) {
  box = tab.bounding_box(css(row))
  tab.point_at(css(row), box.width * seconds / across, box.height / 2.0)
}

pub fn scrub_to(tab: BrowserTab, seconds: F64) {
  point_on(tab, ".ruler", seconds + 0.05)
  tab.pointer_down()
  tab.pointer_up()
}

pub fn scroll_to_table(tab: BrowserTab) { tab.hover(css(".zones aside p:last-child")) }

// What to pick for each slider to show, and its label.
pub const sliders: List<(Text, Text)> = [
  ("Keyframe 3", "Travel"),
  ("Keyframe 3", "Spot weld"),
  ("Keyframe 3", "Clearance"),
  ("Amber's delay at 0.9 s", "Comes at"),
  ("Amber's delay at 0.9 s", "Lasts"),
]

// Takes hold of a slider, and drags it most of the way along without letting go.
pub fn hold_slider(tab: BrowserTab, label: Str) {
  box = tab.bounding_box(label)
  tab.point_at(label, box.width * 0.1, box.height / 2.0)
  tab.pointer_down()
  tab.point_at(label, box.width * 0.6, box.height / 2.0)
}

// Reading it back

// The plan that a reload would open.
pub fn saved_plan(tab: BrowserTab) -> Plan {
  json.decode<Plan>(tab.stored(:unsent, "plan") else return Example.near_miss.plan())
}

// The cycle time, as in "13.5 s". A rejected plan has none.
pub fn total(tab: BrowserTab) -> Text { tab.texts(css(".total")).join(" | ") }

// How many warnings there are that an edit may have moved a choice.
pub fn warnings(tab: BrowserTab) -> Int {
  tab.count(css(".toast"), showing: "The zones may have new numbers. Check who goes first.")
}

// The tooltip of each element that matches, in order.
pub fn tips(tab: BrowserTab, selector: Str) -> List<Text> {
  var found = List<Text>()
  for position in 1..=tab.count(css(selector)) {
    found.push(tab.attribute(css(":nth-child({position} of {selector})"), "data-tip") else "")
  }

  found
}

// A row of "Zones and waits", as it's written.
pub data ZoneRow {
  zone: Text,
  amber: Text,
  blue: Text,
  goes_first: Text,
  first_in: Text,
  waited: Text,
  to_spare: Text,
}

// The table only draws the rows that are in view.
pub fn zone_rows(tab: BrowserTab) -> List<ZoneRow> {
  tab.texts(css(".zones td")).chunks(7).map(cells => {
    [zone, amber, blue, goes_first, first_in, waited, to_spare] =
      cells else panic("a row has seven cells")
    ZoneRow { zone, amber, blue, goes_first, first_in, waited, to_spare }
  })
}

// A row's zone, and when each arm reserves it.
pub fn ZoneRow.times(self) -> Text { "{@zone} | {@amber} | {@blue}" }

pub fn ZoneRow.line(self) -> Text {
  "{@times()} | {@goes_first} | {@first_in} | {@waited} | {@to_spare}"
}

// How many zones the table has. `zones_found`, in plans.tests, asks the rules instead.
pub fn zones_shown(tab: BrowserTab) -> Int {
  tab.count(css(".zones select:has(option[value=either])"))
}

pub const download_button = "Download programs.txt"

// Downloads the programs from the open dialog, which has to show the same words.
pub fn download_programs(tab: BrowserTab) -> Text {
  tab.click(download_button)
  file = tab.downloads().last() else panic("nothing was downloaded")
  expect file.name == "programs.txt" and tab.count(css(".why-none")) == 0
  expect tab.texts(css(".listing > :not(h3)")).join(" ") == file.text().lines().join(" ")
  file.text()
}

// The same, but it opens the dialog first, and closes it afterward.
pub fn programs(tab: BrowserTab) -> Text {
  tab.click("Robot programs")
  text = download_programs(tab)
  tab.click("Close")
  text
}

// Measuring its layout

// These are a small phone, a laptop, and a window on each side of each change of layout.
pub const windows: List<(Int, Int)> = [
  (320, 568), (390, 844), (700, 900), (799, 600), (800, 600), (1179, 700), (1180, 600), (1440, 900),
]

// Where each match that shows is, if there are any.
pub fn boxes(tab: BrowserTab, selector: Str) -> List<BoundingBox> {
  if tab.texts(css(selector)).is_empty() { [] } else { tab.bounding_boxes(css(selector)) }
}

pub fn are_apart(all: [BoundingBox]) -> Bool {
  all.all(box => all.count(other => other.overlaps(box)) == 1)
}

// A browser lays things out in 64ths of a pixel.
pub fn is_inside(box: BoundingBox, frame: BoundingBox) -> Bool {
  slack = 1.0 / 64.0
  box.x >= frame.x - slack
    and box.y >= frame.y - slack
    and box.x + box.width <= frame.x + frame.width + slack
    and box.y + box.height <= frame.y + frame.height + slack
}

// A cell that holds more than it has room for ends in "…", or else has to be scrolled to.
pub fn is_all_readable(tab: BrowserTab) -> Bool {
  not tab.overflows_horizontally(css("html, .zones, .zones :is(div, td, th span)"))
}
