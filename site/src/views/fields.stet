// The controls that the editors share.
import ../state/edits
import ../state/presses

// The plan follows the slider as it moves, through `on.slide`, and is saved when it's let go. It
// jumps to a finger as that lands, so it has to go back if the touch is part of a scroll.
pub view Slider(
  label: Str,
  amount: Int,
  shown: Str,
  least: Int,
  most: Int,
  step: Int = 1,
  on.slide: Int,
) {
  // A second finger that lands during a scroll comes with no `pointerdown`, so it isn't meant.
  var is_touch_meant = false

  fn begin_touch(press: PointerEvent) {
    @is_touch_meant = (press.touch or press.pen) and not presses.is_mid_scroll(press)
  }

  fn end_touch(is_kept: Bool) {
    if not is_kept { edits.drop_draft() }
    @is_touch_meant = false
  }

  <div class="slider">
    <span aria-hidden="true">{label}</span>
    <input
      type="range"
      aria-label={label}
      aria-valuetext={shown}
      min={least}
      max={most}
      step={step}
      value={amount}
      on.mousedown={if presses.is_stray(event) { event.prevent_default() }}
      on.pointerdown={begin_touch(event)}
      on.touchstart={if presses.is_stray_touch() { event.prevent_default() }}
      on.input={on.slide(value)}
      on.change={edits.keep_draft()}
      on.pointercancel={end_touch(is_kept: false)}
      on.touchend={end_touch(is_kept: @is_touch_meant)}
    />
    <b aria-hidden="true">{shown}</b>
  </div>
}
