// Steps and questions that the page's tests share.
import json
import test_tabs { BoundingBox, BrowserTab, css, open_blank_tab, open_tab }
import ./rules/examples { Example }
import ./rules/plan { Plan }

// Puts the pointer on one of the timeline's rows, at a time in seconds. The timeline has to be 15
// seconds across, as it is for the first example.
pub fn point_on(tab: BrowserTab, row: Str, seconds: F64) {
  box = tab.bounding_box(css(row))
  tab.point_at(css(row), box.width * seconds / 15.0, box.height / 2.0)
}

pub fn scrub_to(tab: BrowserTab, seconds: F64) {
  point_on(tab, ".ruler", seconds + 0.05)
  tab.pointer_down()
  tab.pointer_up()
}

// The tooltip of each element that matches, in order.
pub fn tips(tab: BrowserTab, selector: Str) -> List<Text> {
  var found = List<Text>()
  for position in 1..=tab.count(css(selector)) {
    found.push(tab.attribute(css(":nth-child({position} of {selector})"), "data-tip") else "")
  }

  found
}

pub fn open_example(tab: BrowserTab, title: Str) {
  tab.click("Examples")
  tab.click(title)
}

// Opens the page with this plan already saved in the browser.
pub fn open_with(plan: Plan) -> BrowserTab {
  tab = open_tab("/")
  tab.store(:unsent, "plan", json.encode(plan), is_heard: false)
  tab.reload()
  tab
}

pub fn touch_screen(width: Int, height: Int) -> BrowserTab {
  tab = open_blank_tab()
  tab.add_touch_screen()
  tab.resize(width, height)
  tab.visit("/")
  tab
}

// The plan that a reload would open.
pub fn saved_plan(tab: BrowserTab) -> Plan {
  json.decode<Plan>(tab.stored(:unsent, "plan") else return Example.near_miss.plan())
}

// What to pick for each slider to show, and its label.
pub const sliders: List<(Text, Text)> = [
  ("Keyframe 3", "Travel"),
  ("Keyframe 3", "Spot weld"),
  ("Keyframe 3", "Clearance"),
  ("Amber's delay at 0.9 s", "Comes at"),
  ("Amber's delay at 0.9 s", "Lasts"),
]

// Takes hold of a slider, and drags it most of the way along without letting go.
pub fn hold_slider(tab: BrowserTab, label: Str) {
  box = tab.bounding_box(label)
  tab.point_at(label, box.width * 0.1, box.height / 2.0)
  tab.pointer_down()
  tab.point_at(label, box.width * 0.6, box.height / 2.0)
}

// These are a small phone, a laptop, and a window on each side of each change of layout.
pub const windows: List<(Int, Int)> = [
  (320, 568), (390, 844), (700, 900), (799, 600), (800, 600), (1179, 700), (1180, 600), (1440, 900),
]

// Where each match that shows is, if there are any.
pub fn boxes(tab: BrowserTab, selector: Str) -> List<BoundingBox> {
  if tab.texts(css(selector)).is_empty() { [] } else { tab.bounding_boxes(css(selector)) }
}

pub fn are_apart(all: [BoundingBox]) -> Bool {
  all.all(box => all.count(other => other.overlaps(box)) == 1)
}

// A browser lays things out in 64ths of a pixel.
pub fn is_inside(box: BoundingBox, frame: BoundingBox) -> Bool {
  slack = 1.0 / 64.0
  box.x >= frame.x - slack
    and box.y >= frame.y - slack
    and box.x + box.width <= frame.x + frame.width + slack
    and box.y + box.height <= frame.y + frame.height + slack
}
