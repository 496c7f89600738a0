// Picking, adding, changing and removing keyframes.
import ../rules/arm { Side }
import ../rules/geometry { Point }
import ../rules/program { Keyframe, keyframe_between }
import ./document
import ./playback
import ./selection

// Picking a keyframe takes the playhead to it, so that the arm is in that pose.
pub fn pick(side: Side, index: Int) {
  selection.pick_keyframe(side, index)
  playback.seek(F64(arrival(side, index)))
}

// When the arm gets to a keyframe in this cycle, after its waits and delays.
pub fn arrival(side: Side, index: Int) -> Int {
  document.film.arrival(side, document.cell.program(side).arrival(index))
}

pub fn preview(side: Side, index: Int, keyframe: Keyframe) {
  // Another tab may have removed it during a drag.
  if index > document.settled.cell.program(side).home() { return }
  document.preview(plan => plan.with_keyframe(side, index, keyframe))
  pick(side, index)
}

pub fn change(side: Side, index: Int, keyframe: Keyframe) {
  preview(side, index, keyframe)
  document.keep_draft()
}

// A new keyframe goes after the one that's picked, and always before home.
live next_index = min((selection.keyframe else @program.home()) + 1, @program.home())
live program = document.cell.program(selection.side)

pub fn add_at(point: Point) {
  (side, index) = (selection.side, @next_index)
  keyframe = keyframe_between(@program.spot_before(index), side.spot_near(point))
  if document.attempt(plan => plan.with_new_keyframe(side, index, keyframe)) { pick(side, index) }
}
