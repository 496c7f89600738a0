// Follows the pointer through a drag. The plan shows each move at once, but it's only saved, as one
// step for Undo, when the pointer is let go.
import page
import widgets/toasts
import ../rules/arm { Side }
import ../rules/delay { Delay, longest_delay }
import ../rules/geometry { Point }
import ../rules/program { Keyframe, longest_travel, shortest_travel }
import ./delays
import ./draft
import ./edits
import ./keyframes
import ./playback
import ./saved
import ./scale
import ./selection
import ./viewport { place_of }

// A delay is as it was when it was picked up, and `grip` is how many ticks into its bar it's held.
// A keyframe is held by its `spot` on the floor, or by its `time` on a track.
pub type Held =
  | playhead
  | new_delay(Delay)
  | delay(Delay, grip: F64)
  | end_of_delay(Delay)
  | spot(Side, index: Int)
  | time(Side, index: Int)

data Drag { held: Held, pointer_id: Int, from: Point, at: Point, has_moved: Bool = false }

// A press that moves fewer pixels than this is a click, and changes nothing.
const slop = 4.0
const drop_margin = 20.0

var drag: Drag? = none

pub live is_active = @drag is not none

// Where the pointer is, while it has a new delay that isn't over a track.
pub live loose_delay = match @drag {
  some(it) if it.held is :new_delay(_) and it.has_moved and draft.current is none => some(it.at)
  else => none
}

// The innermost element hears a press first, so it's the one that gets the drag.
pub fn begin(held: Held, pointer: PointerEvent) {
  if @is_active or pointer.button != 0 { return }
  @drag = Drag { held, pointer_id: pointer.id, from: place_of(pointer), at: place_of(pointer) }
  scale.hold()
  pick_up(held, pointer.client_x)
}

action pick_up(held: Held, x: F64) {
  restart if running

  await keyframes.finish_typing()
  match held {
    :playhead => playback.seek(scale.moment_at(x))
    :new_delay(delay) | :delay(delay, _) | :end_of_delay(delay) => selection.pick_delay(delay.id)
    :spot(side, index) | :time(side, index) => keyframes.pick(side, index)
  }
}

pub fn follow(pointer: PointerEvent) {
  var moved = @drag else return
  if pointer.id != moved.pointer_id { return }
  moved.at = place_of(pointer)
  moved.has_moved =
    moved.has_moved or moved.held is :playhead or moved.from.distance_to(moved.at) >= slop
  @drag = moved
  if moved.has_moved { show_move(moved) }
}

fn show_move(moved: Drag) {
  moment = scale.moment_at(moved.at.x)
  ticks_moved = (moment - scale.moment_at(moved.from.x)).round().to_int_clamped()
  match moved.held {
    :playhead => playback.seek(moment)
    :new_delay(delay) => carry(delay, moment - F64(delay.length) / 2.0, moved.at)
    :delay(delay, grip) => carry(delay, moment - grip, moved.at)
    :end_of_delay(delay) => {
      length = (delay.length + ticks_moved).clamp(1, longest_delay)
      delays.preview(Delay { ..delay, length })
    }
    :spot(side, index) => {
      keyframe = saved_keyframe(side, index) else return
      wanted = keyframe.spot.point() + viewport.point_at(moved.at) - viewport.point_at(moved.from)
      keyframes.preview(side, index, Keyframe {
        ..keyframe,
        spot: side.spot_near(to_centimeter(wanted)),
      })
    }
    :time(side, index) => {
      keyframe = saved_keyframe(side, index) else return
      travel = (keyframe.travel + ticks_moved).clamp(shortest_travel, longest_travel)
      keyframes.preview(side, index, Keyframe { ..keyframe, travel })
    }
  }
}

// Another tab may have removed it during the drag.
fn saved_keyframe(side: Side, index: Int) -> Keyframe? {
  saved.plan.cell.program(side).keyframes.get(index)
}

pub fn release(pointer: PointerEvent) {
  ended = @drag else return
  if pointer.id != ended.pointer_id { return }
  if ended.held is :new_delay(_) and track_under(ended.at) is none {
    toasts.show("Drag the delay onto Amber's track or Blue's.")
  }

  edits.keep_draft()
  cancel()
}

pub fn cancel() {
  @drag = none
  edits.drop_draft()
  scale.let_go()
}

// A button that's let go in another window is never reported.
task cancel_on_leaving {
  run while @is_active

  await Window.wait_for(["blur"])
  cancel()
}

task cancel_on_reordering {
  restart on keyframes.order_changes

  cancel()
}

fn carry(delay: Delay, start: F64, pointer: Point) {
  side = track_under(pointer) else return edits.drop_draft()
  delays.preview(delays.placed(delay, side, start.round()))
}

// A drop that's a little above or below the tracks still counts.
fn track_under(pointer: Point) -> Side? {
  (amber, blue) = (try page.rect("#track-amber"), try page.rect("#track-blue"))
  if pointer.y < amber.y - drop_margin or pointer.y > blue.y + blue.height + drop_margin {
    return none
  }

  if pointer.y < blue.y { Side.amber } else { Side.blue }
}

fn to_centimeter(point: Point) -> Point {
  Point { x: (point.x / 10.0).round(), y: (point.y / 10.0).round() } * 10.0
}
