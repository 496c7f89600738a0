// Tells a press that's meant for the floor, a circle or a slider from one that only lands there.
//
// A browser gives the second half of a double-click to whatever is under the pointer by then, even
// if the first half closed a dialog. Stet keeps that from a button, but not from the floor or a
// slider.
import browser
import ../rules/geometry { Point }

const parts = "#floor, .handle, input[type=range]"

// The halves of a double-tap are at most this many milliseconds and pixels apart.
const tap_pause = 500.0
const tap_slop = 20.0

// `in_a_row` counts the presses on this part, and `taps` the quick ones at this place.
data Press { part: Element?, at: Point, time: F64, in_a_row: Int = 1, taps: Int = 1 }

var latest: Press? = none

// When the page last moved, in a scroll that hasn't ended. The end of one that's caused by a change
// of layout is never reported, so it's also over after this many milliseconds.
var scrolled_at: F64? = none
const scroll_pause = 100.0

pub fn watch() {
  window.on_pointerdown(event => count(event), capture: true)
  window.on_scroll(event => @scrolled_at = event.time_stamp)
  window.on_scrollend(_ => @scrolled_at = none)
}

fn count(event: browser.PointerEvent) {
  var press = Press {
    part: event.target?.as<Element>()?.closest(parts),
    at: Point { x: event.client_x, y: event.client_y },
    time: event.time_stamp,
  }

  if @latest is some(last) {
    if press.part == last.part { press.in_a_row = last.in_a_row + 1 }
    if press.time - last.time <= tap_pause and press.at.distance_to(last.at) <= tap_slop {
      press.taps = last.taps + 1
    }
  }

  @latest = press
}

// Whether this click is the rest of a double-click or a double-tap that began on something else.
pub fn is_stray(click: PointerEvent) -> Bool {
  @latest is some(press) and click.click_count > press.in_a_row
}

// The same for a finger that has just landed, before the browser has counted it as a tap.
pub fn is_stray_touch() -> Bool { @latest is some(press) and press.taps > press.in_a_row }

// Whether a finger has landed on a page that's still coasting after a swipe.
pub fn is_mid_scroll(press: PointerEvent) -> Bool {
  press.touch and @scrolled_at is some(time) and press.time_stamp - time < scroll_pause
}
