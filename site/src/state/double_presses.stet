// Spots the rest of a double-click or a double-tap that began on something else.
//
// A browser gives the second half of a double-click to whatever is under the pointer by then, even
// if the first half closed a dialog. Stet keeps that from a button, but not from the floor or a
// slider. So a view marks each part that has presses of its own with `data-press-target`.
import browser
import ../rules/geometry { Point }

// The latest presses that have all landed on one target, or all on none, however far apart in time.
data Streak { target: Element?, presses: Int }

// `count` is 1 for a single tap, 2 for the second half of a double-tap, and so on.
data Tap { at: Point, time: F64, count: Int = 1 }

// The halves of a double-tap are at most this many milliseconds and pixels apart.
const tap_pause = 500.0
const tap_slop = 20.0

var streak: Streak? = none
var tap: Tap? = none

pub fn watch() { window.on_pointerdown(event => record(event), capture: true) }

fn record(press: browser.PointerEvent) {
  target = press.target?.as<Element>()?.closest("[data-press-target]")
  presses = if @streak is some(last) and last.target == target { last.presses + 1 } else { 1 }
  @streak = Streak { target, presses }
  @tap = tap_after(@tap, Point { x: press.client_x, y: press.client_y }, press.time_stamp)
}

fn tap_after(previous: Tap?, at: Point, time: F64) -> Tap {
  last = previous else return Tap { at, time }
  is_repeat = time - last.time <= tap_pause and at.distance_to(last.at) <= tap_slop
  Tap { at, time, count: if is_repeat { last.count + 1 } else { 1 } }
}

// A gesture that has had more presses than its target has must have had its first somewhere else.
fn began_elsewhere(presses: Int) -> Bool { @streak is some(latest) and presses > latest.presses }

// The browser counts a gesture's clicks itself.
pub fn is_stray_click(click: PointerEvent) -> Bool { began_elsewhere(click.click_count) }

// It hasn't yet counted a finger that has only just landed, so this goes by the count that's kept
// here.
pub fn is_stray_touch() -> Bool { @tap is some(latest) and began_elsewhere(latest.count) }
