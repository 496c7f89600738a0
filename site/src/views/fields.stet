// The controls that the editors share.
import ../state/document
import ../state/presses

// The plan follows the slider as it moves, through `on.slide`, and is saved when it's let go. It
// jumps to a finger as that lands, so it has to go back if the browser takes the touch to scroll.
pub view Slider(
  label: Str,
  amount: Int,
  shown: Str,
  least: Int,
  most: Int,
  step: Int = 1,
  on.slide: Int,
) {
  <div class="slider">
    <span aria-hidden="true">{label}</span>
    <input
      type="range"
      aria-label={label}
      aria-valuetext={shown}
      min={least}
      max={most}
      step={step}
      value={amount}
      on.mousedown={if presses.is_stray(event) { event.prevent_default() }}
      on.touchstart={if presses.is_stray_touch() { event.prevent_default() }}
      on.input={on.slide(value)}
      on.change={document.keep_draft()}
      on.pointercancel={document.drop_draft()}
    />
    <b aria-hidden="true">{shown}</b>
  </div>
}
