// The controls that the editors share.
import ../state/double_presses
import ../state/edits
import ../state/scrolling

// The plan follows the slider as it moves, through `on.slide`, and is saved when it's let go. The
// browser sends a press's events in this order.
//
// 1. A finger or a pen lands, with `pointerdown`. It's meant unless the page is still scrolling.
// 2. `touchstart`, or a mouse's `mousedown`, is held back if it's the rest of a double press that
//    began on something else. The slider then stays where it is.
// 3. Otherwise it jumps to the press at once, before anyone can tell a slide from a swipe. That and
//    each later move send `input`, which makes a draft.
// 4. The draft is dropped at `pointercancel`, if the browser takes the touch for a scroll or it's
//    interrupted. It's also dropped at `touchend`, if the touch wasn't meant.
// 5. `change` comes last, and saves the draft if there still is one.
pub view Slider(
  label: Str,
  amount: Int,
  shown: Str,
  least: Int,
  most: Int,
  step: Int = 1,
  on.slide: Int,
) {
  // A second finger that lands during a scroll comes with no `pointerdown`, so it isn't meant.
  var is_touch_meant = false

  fn land(press: PointerEvent) {
    @is_touch_meant = (press.touch or press.pen) and not scrolling.is_mid_scroll(press)
  }

  fn abandon() {
    edits.drop_draft()
    @is_touch_meant = false
  }

  fn lift() {
    if not @is_touch_meant { edits.drop_draft() }
    @is_touch_meant = false
  }

  <div class="slider">
    <span aria-hidden="true">{label}</span>
    <input
      type="range"
      aria-label={label}
      aria-valuetext={shown}
      min={least}
      max={most}
      step={step}
      value={amount}
      data-press-target=""
      on.pointerdown={land(event)}
      on.touchstart={if double_presses.is_stray_touch() { event.prevent_default() }}
      on.mousedown={if double_presses.is_stray_click(event) { event.prevent_default() }}
      on.input={on.slide(value)}
      on.pointercancel={abandon()}
      on.touchend={lift()}
      on.change={edits.keep_draft()}
    />
    <b aria-hidden="true">{shown}</b>
  </div>
}
