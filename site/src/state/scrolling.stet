// Spots a finger that lands on a page that's still coasting after a swipe. It's only there to stop
// the page, and isn't meant for whatever happens to be under it.
import browser

// When the page last moved, in a scroll that hasn't ended. The end of one that's caused by a change
// of layout is never reported, so it's also over after this many milliseconds.
var moved_at: F64? = none
const pause = 100.0

pub fn watch() {
  window.on_scroll(event => @moved_at = event.time_stamp)
  window.on_scrollend(_ => @moved_at = none)
}

pub fn is_mid_scroll(press: PointerEvent) -> Bool {
  press.touch and @moved_at is some(time) and press.time_stamp - time < pause
}
