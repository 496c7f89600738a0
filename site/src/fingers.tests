// What a finger drags, and where it scrolls the page instead.
import test_tabs { BrowserTab, css }
import ./helpers { saved_plan, touch_screen }
import ./rules/examples { Example }
import ./rules/geometry { Point }

with test_tabs

const amber_7 = "#handle-amber-6"

// Places are in pixels from the top left corner of this element, which has all the rest in it.
const app = ".app"

fn middle_of(tab: BrowserTab, selector: Str) -> Point {
  (box, frame) = (tab.bounding_box(css(selector)), tab.bounding_box(css(app)))
  Point { x: box.x + box.width / 2.0 - frame.x, y: box.y + box.height / 2.0 - frame.y }
}

// Slides a finger, and leaves it on the screen.
fn slide(tab: BrowserTab, from: Point, right: F64, down: F64) {
  tab.finger_down(css(app), from.x, from.y)
  tab.finger_move(css(app), from.x + right, from.y + down)
}

// The circle's radius takes in its unpainted rim, by which a mouse can drag it too.
fn beside(tab: BrowserTab, circle: Str, pixels: F64) -> Point {
  radius = tab.bounding_box(css("{circle} .target")).width / 2.0
  middle_of(tab, circle) + Point { x: radius + pixels, y: 0.0 }
}

test "a short swipe that begins beside a circle leaves its keyframe alone" {
  tab = touch_screen(390, 844)
  slide(tab, beside(tab, amber_7, 3.0), 0.0, -12.0)
  tab.finger_up()
  expect saved_plan(tab) == Example.near_miss.plan()
}
