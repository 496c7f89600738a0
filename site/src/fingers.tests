// What a finger drags, and where it scrolls the page instead.
import test_tabs { BrowserTab, css, wait }
import ./helpers { saved_plan, sliders, total, touch_screen, warnings, zones_shown }
import ./rules/arm { Spot }
import ./rules/examples { Example }
import ./rules/geometry { Point, polar }
import ./rules/plan { Plan }

with test_tabs

const screens: List<(Int, Int)> = [(390, 844), (1024, 768), (1440, 900)]
const amber_7 = "#handle-amber-6"

// Places are in pixels from the top left corner of this element, which has all the rest in it.
const app = ".app"

fn middle_of(tab: BrowserTab, selector: Str) -> Point {
  (box, frame) = (tab.bounding_box(css(selector)), tab.bounding_box(css(app)))
  Point { x: box.x + box.width / 2.0 - frame.x, y: box.y + box.height / 2.0 - frame.y }
}

// Slides a finger, and leaves it on the screen.
fn slide(tab: BrowserTab, from: Point, right: F64, down: F64) {
  tab.finger_down(css(app), from.x, from.y)
  tab.finger_move(css(app), from.x + right, from.y + down)
}

// A place that's so many pixels outside a circle's edge, or inside it if that's negative. The edge
// is that of the unpainted rim, by which a mouse can drag it too.
fn off_edge(tab: BrowserTab, circle: Str, pixels: F64, angle: F64 = 0.0) -> Point {
  radius = tab.bounding_box(css("{circle} .target")).width / 2.0
  middle_of(tab, circle) + polar(radius + pixels, angle)
}

fn scrolled(tab: BrowserTab) -> F64 { -tab.bounding_box(css(app)).y }

fn scroll_to_top(tab: BrowserTab) {
  tab.scroll_by(css("#floor"), 0.0, -2000.0)
  expect scrolled(tab) == 0.0
}

fn drag_circle(tab: BrowserTab, circle: Str, right: F64, down: F64) {
  slide(tab, middle_of(tab, circle), right, down)
  tab.finger_up()
}

fn with_amber_at(take plan: Plan, index: Int, x: Int, y: Int) -> Plan {
  plan.cell.amber.keyframes[index].spot = Spot { x, y }
  plan
}

fn near_miss() -> Plan { Example.near_miss.plan() }

test "a finger drags a keyframe on the car, as one step to undo, and it's saved" {
  tab = touch_screen(1440, 900)
  drag_circle(tab, amber_7, -60.0, 0.0)
  expect saved_plan(tab) == with_amber_at(near_miss(), 6, 1130, -700)
  expect zones_shown(tab) == 2 and total(tab) == "13.5 s"
  tab.tap("Undo")
  expect saved_plan(tab) == near_miss() and tab.is_disabled("Undo")
  tab.tap("Redo")
  tab.reload()
  expect tab.attribute(css(amber_7), "transform") == "translate(1130 -700)"
}

test "a finger drags a keyframe up a phone's screen, and the page doesn't scroll" {
  tab = touch_screen(390, 844)
  drag_circle(tab, "#handle-blue-6", 0.0, -30.0)
  expect saved_plan(tab).cell.blue.keyframes[6].spot == Spot { x: -800, y: 410 }
  expect scrolled(tab) == 0.0
}

test "a finger drags a home" {
  tab = touch_screen(390, 844)
  drag_circle(tab, "#handle-amber-7", 30.0, 0.0)
  expect saved_plan(tab) == with_amber_at(near_miss(), 7, 390, -1050)
  expect zones_shown(tab) == 3 and total(tab) == "13.5 s"
}

test "a finger's keyframe stops at the edge of reach" {
  tab = touch_screen(1440, 900)
  drag_circle(tab, amber_7, 60.0, 200.0)
  expect saved_plan(tab) == with_amber_at(near_miss(), 6, 1491, 116) and zones_shown(tab) == 4
}

test "the arm and the zones follow a finger, and only lifting it saves the plan and warns" {
  is_canceled = each(false, true)
  tab = touch_screen(1440, 900)
  tab.type("Goes first in Z1", "Blue")
  scroll_to_top(tab)
  chosen = saved_plan(tab)
  slide(tab, middle_of(tab, amber_7), -100.0, 100.0)
  expect (tab.attribute(css(".robot.amber .shadow"), "d") else "").ends_with("L 850 0")
  expect zones_shown(tab) == 3 and warnings(tab) == 0 and saved_plan(tab) == chosen
  if is_canceled {
    tab.cancel_touch()
    expect tab.attribute(css(amber_7), "transform") == "translate(1550 -700)"
    expect zones_shown(tab) == 2 and warnings(tab) == 0 and saved_plan(tab) == chosen
  } else {
    tab.finger_up()
    expect saved_plan(tab) == with_amber_at(chosen, 6, 850, 0)
    expect total(tab) == "16.3 s" and warnings(tab) == 1
  }
}

test "a place that's half typed is kept when a finger drags another keyframe" {
  tab = touch_screen(1440, 900)
  tab.tap("Keyframe 3")
  tab.type("x in mm", "-400")
  drag_circle(tab, amber_7, -60.0, 0.0)
  expect saved_plan(tab) == with_amber_at(with_amber_at(near_miss(), 2, -400, -800), 6, 1130, -700)
}

test "a tap on a circle only picks its keyframe, and a swipe from the car only scrolls" {
  tab = touch_screen(390, 844)
  tab.tap(css(amber_7))
  expect tab.texts(css(".editor h2")) == ["Amber: Keyframe 7"] and tab.is_disabled("Undo")
  slide(tab, middle_of(tab, "#floor"), 0.0, -80.0)
  tab.finger_up()
  expect scrolled(tab) > 0.0 and tab.is_disabled("Undo")
}

test "a tap on a circle takes the focus off a button, so that Space plays and doesn't press it" {
  tab = touch_screen(1440, 900)
  tab.focus("Flip elbow")
  tab.tap(css(amber_7))
  tab.press("space")
  expect tab.is_visible("Pause") and tab.is_disabled("Undo")
}

// What a drag has left behind, which is then undone in one step.
fn outcome(tab: BrowserTab) -> (Plan, List<Text>) {
  left = (saved_plan(tab), tab.texts(css(".clock")))
  if tab.is_enabled("Undo") { tab.click("Undo") }
  expect saved_plan(tab) == near_miss() and scrolled(tab) == 0.0
  left
}

fn expect_same_as_mouse(tab: BrowserTab, from: Point, by: Point) {
  tab.click("Back to the start")
  untouched = outcome(tab)
  tab.point_at(css(app), from.x, from.y)
  tab.pointer_down()
  tab.point_at(css(app), from.x + by.x, from.y + by.y)
  tab.pointer_up()
  by_mouse = outcome(tab)
  tab.click("Back to the start")
  slide(tab, from, by.x, by.y)
  tab.finger_up()
  expect scrolled(tab) == 0.0
  expect outcome(tab) == by_mouse and by_mouse != untouched
}

// Amber's keyframe 2 is right on top of Blue's 4.
test "a finger drags a circle as a mouse does, from any part of it and in any direction" {
  set_time_limit(120s)
  (width, height) = screens[each(0..screens.size)]
  tab = touch_screen(width, height)
  for turn, circle in ["amber-1", "amber-6", "amber-7", "blue-2", "blue-6", "blue-7"] {
    angle = F64(turn) * 1.05
    from = off_edge(tab, "#handle-{circle}", -2.0 - F64(turn), angle: 2.0 * angle)
    expect_same_as_mouse(tab, from, polar(40.0, angle))
  }
}

test "a finger drags all that's on the timeline as a mouse does" {
  set_time_limit(120s)
  tab = touch_screen(each(390, 1024, 1440), 900)  // That's tall enough to show both tracks.
  for (held, onto) in [
    (".delay-source", "#track-amber .bars"),
    (".delayed", "#track-blue .bars"),
    (".delayed .grip", "#track-amber .bars"),
    ("#track-blue :nth-child(3 of .diamond)", ".ruler"),
    (".ruler", "#track-blue :nth-child(3 of .diamond)"),
  ] {
    from = middle_of(tab, held)
    expect_same_as_mouse(tab, from, middle_of(tab, onto) - from)
  }
}

test "a finger that rests first drags just the same, and a second can't scroll or drag meanwhile" {
  second_lands_on = each("#floor", "#handle-blue-6")
  tab = touch_screen(390, 844)
  (first, second) = (middle_of(tab, "#handle-amber-7"), middle_of(tab, second_lands_on))
  tab.finger_down(css(app), first.x, first.y)
  wait(1s)
  tab.finger_move(css(app), first.x + 20.0, first.y)
  tab.finger_down(css(app), second.x, second.y, finger: 2)
  tab.finger_move(css(app), second.x, second.y - 60.0, finger: 2)
  tab.finger_up(finger: 2)
  tab.finger_move(css(app), first.x + 30.0, first.y)
  tab.finger_up()
  expect saved_plan(tab) == with_amber_at(near_miss(), 7, 390, -1050) and scrolled(tab) == 0.0
}

test "a short swipe that begins beside a circle leaves its keyframe alone" {
  tab = touch_screen(390, 844)
  slide(tab, off_edge(tab, amber_7, 3.0), 0.0, -12.0)
  tab.finger_up()
  expect saved_plan(tab) == near_miss()
}

// The first 12 pixels are too few for the browser to start scrolling.
fn expect_only_scrolling(tab: BrowserTab, from: Point) {
  before = tab.texts(css(".editor h2, .clock, .slider b, .zones td"))
  slide(tab, from, 0.0, -12.0)
  expect tab.texts(css(".editor h2, .clock, .slider b, .zones td")) == before
  tab.finger_move(css(app), from.x, from.y - 60.0)
  tab.finger_up()
  expect scrolled(tab) > 0.0 and tab.is_disabled("Undo")
  scroll_to_top(tab)
}

test "a swipe that misses the circles, however narrowly, scrolls the page and does nothing else" {
  set_time_limit(120s)
  (width, height) = screens[each(0..screens.size)]
  tab = touch_screen(width, height)
  for circle in [amber_7, "#handle-blue-7"] {
    for (pixels, angle) in [(2.0, 0.0), (2.0, 0.8), (2.0, 3.9), (5.0, 1.6), (8.0, 3.1)] {
      expect_only_scrolling(tab, off_edge(tab, circle, pixels, angle: angle))
    }
  }

  for part in ["#floor", ".arm-status.blue", ".options .slider b", "[role=switch]"] {
    expect_only_scrolling(tab, middle_of(tab, part))
  }
}

test "a tap that just misses a circle still picks its keyframe, and changes nothing" {
  tab = touch_screen(390, 844)
  slide(tab, off_edge(tab, amber_7, 3.0), 0.0, -1.0)
  tab.finger_up()
  expect tab.texts(css(".editor h2")) == ["Amber: Keyframe 7"] and tab.is_disabled("Undo")
}

test "scrolling the page from the clearance's slider leaves the clearance alone" {
  tab = touch_screen(390, 844)
  slide(tab, middle_of(tab, ".options .slider input"), 0.0, -80.0)
  tab.finger_up()
  expect scrolled(tab) > 0.0 and saved_plan(tab).cell.clearance == 100
}

fn part_way_along(tab: BrowserTab, control: Str) -> Point {
  box = tab.bounding_box(control)
  Point { x: box.x + box.width * 0.6, y: box.y + box.height / 2.0 + scrolled(tab) }
}

// Leaves room above it to swipe.
fn bring_into_view(tab: BrowserTab, control: Str) {
  tab.hover(control)
  tab.scroll_by(control, 0.0, min(tab.bounding_box(control).y - 400.0, 0.0))
}

// Swipes from a control, by way of each of these offsets.
fn expect_scrolling_from(tab: BrowserTab, control: Str, way: [(F64, F64)]) {
  bring_into_view(tab, control)
  (from, before) = (part_way_along(tab, control), scrolled(tab))
  shown = tab.texts(css(".slider b, .zones td"))
  tab.finger_down(css(app), from.x, from.y)
  for (right, down) in way { tab.finger_move(css(app), from.x + right, from.y + down) }
  tab.finger_up()
  expect scrolled(tab) != before and tab.is_disabled("Undo")
  expect tab.texts(css(".slider b, .zones td")) == shown
}

test "scrolling from any slider changes nothing, even by a swipe that slants or turns along it" {
  set_time_limit(120s)
  (picked, slider) = sliders[each(0..sliders.size)]
  tab = touch_screen(390, 844)
  tab.click(picked)
  before = tab.value(slider)
  expect_scrolling_from(tab, slider, [(0.0, -60.0)])
  expect_scrolling_from(tab, slider, [(-50.0, -60.0)])
  expect_scrolling_from(tab, slider, [(0.0, -40.0), (-80.0, -40.0)])
  expect tab.value(slider) == before
}

test "nor does scrolling from any other control that edits the plan" {
  set_time_limit(120s)
  tab = touch_screen(390, 844)
  tab.click("Keyframe 3")
  for control in [
    "Delay Blue at the playhead", "x in mm", "Remove the keyframe", "Weld a seam on the way here",
    "Keyframe 5", "Add keyframe", "Flip elbow", "Goes first in Z1",
  ] {
    expect_scrolling_from(tab, control, [(0.0, -60.0)])
  }
}

// A test can't leave the page coasting after a swipe, so a first finger keeps it scrolling.
fn land_mid_scroll(tab: BrowserTab, control: Str) {
  bring_into_view(tab, control)
  margin = Point { x: 4.0, y: scrolled(tab) + 600.0 }
  slide(tab, margin, 0.0, -40.0)
  at = part_way_along(tab, control)
  tab.finger_down(css(app), at.x, at.y, finger: 2)
  tab.finger_move(css(app), at.x + 6.0, at.y, finger: 2)
  tab.finger_up(finger: 2)
  tab.finger_up()
}

test "a finger that lands on the clearance's slider while the page scrolls leaves it alone" {
  tab = touch_screen(390, 844)
  land_mid_scroll(tab, "Clearance")
  expect saved_plan(tab).cell.clearance == 100 and tab.value("Clearance") == "100"
}

test "no slider or circle takes a finger while the page scrolls, and each does once it has stopped" {
  set_time_limit(120s)
  tab = touch_screen(390, 844)
  for (picked, control) in sliders + [("Keyframe 3", css(amber_7))] {
    tab.click(picked)
    shown = tab.texts(css(".slider b, .zones td"))
    land_mid_scroll(tab, control)
    expect tab.texts(css(".slider b, .zones td")) == shown and tab.is_disabled("Undo")
    slide(tab, part_way_along(tab, control), 30.0, 0.0)
    tab.finger_up()
    expect saved_plan(tab) != near_miss()
    tab.click("Undo")
  }
}
