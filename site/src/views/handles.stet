// The keyframes on the floor, which are dragged to pose an arm.
import browser
import ../rules/arm { Side, Spot, longest_reach, shortest_reach }
import ../rules/tags { circle_radius, handle_radius }
import ../state/document
import ../state/drag
import ../state/keyframes
import ../state/playback
import ../state/scrolling
import ../state/selection
import ../words

pub view Handles(side: Side) {
  live program = document.cell.program(side)

  for index, keyframe in @program.keyframes key index {
    <Handle
      side={side}
      index={index}
      at={keyframe.spot}
      mark={words.keyframe_mark(@program, index)}
    />
  }
}

// The browser sends a press's events in this order.
//
// 1. `pointerdown` begins a drag, which picks the keyframe, if the press takes hold of the circle.
// 2. A finger's `touchstart` is then held back, so that the page stays still. With no drag, the
//    browser is left to make a scroll or a tap of it.
// 3. The drag follows `pointermove`. It's saved at `pointerup`, or goes back at `pointercancel`.
// 4. A finger only gets a `click` if it wasn't held back, and that picks the keyframe after all.
// 5. `dblclick` is kept from the floor, which would add a keyframe.
view Handle(side: Side, index: Int, at: Spot, mark: Str) {
  <g
    class="handle"
    class.picked={selection.is_keyframe(side, index)}
    id="handle-{side.name}-{index}"
    role="presentation"
    transform="translate({at.x} {at.y})"
    data-press-target=""
    on.pointerdown={if takes_hold(event) { drag.begin(:spot(side, index), event) }}
    on.touchstart={if drag.is_active { keep_page_still(event) }}
    on.pointermove={drag.follow(event)}
    on.pointerup={drag.release(event)}
    on.pointercancel={drag.cancel()}
    on.click={if event.touch { keyframes.pick(side, index) }}
    on.dblclick={event.stop_propagation()}
  >
    <circle class="target" r={handle_radius}/>
    <circle class="dot" r={circle_radius}/>
    <text>{mark}</text>
  </g>
}

fn takes_hold(press: PointerEvent) -> Bool {
  not has_missed(press) and not scrolling.is_mid_scroll(press)
}

// The browser gives a circle any finger that lands near it. One that missed may be about to scroll,
// so it drags nothing, and only picks the keyframe if it turns out to be a tap.
fn has_missed(press: PointerEvent) -> Bool {
  if not press.touch { return false }
  under = browser.document.element_from_point(press.client_x, press.client_y)
  under?.closest(".handle") is none
}

// A finger that has taken hold of a circle mustn't scroll. `touch-action` can't say that, since
// Chromium ignores it on a `<g>`, and on the `<svg>` it would stop the swipes that just miss too.
fn keep_page_still(landing: BasicEvent) {
  landing.prevent_default()

  // That also stops a tap from moving the focus, as a click would.
  if browser.document.active_element is some(control) { control.blur() }
}

// The edge of the area that a gun can be put in.
pub view Reach(side: Side) {
  live half_width = F64(longest_reach * longest_reach - shortest_reach * shortest_reach).sqrt()
  live y = side.base().y + F64(shortest_reach * side.facing)
  live way_round = if side == :amber { 0 } else { 1 }

  <path
    class="reach {side.name}"
    class.faded={playback.is_playing}
    d="M {-@half_width} {@y} A {longest_reach} {longest_reach} 0 0 {@way_round} {@half_width} {@y} Z"
  />
}
