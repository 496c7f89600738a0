// Picking, adding, changing, reordering and removing keyframes, and flipping an arm's elbow.
import browser
import page
import ../rules/arm { Side }
import ../rules/geometry { Point }
import ../rules/program { Keyframe, keyframe_between }
import ./document
import ./edits
import ./playback
import ./saved
import ./selection

var reorders = 0

// How often the keyframes have been put in another order here, or may have been by another tab. An
// edit knows its keyframe by its position, so one that's under way can't go on past that.
pub live order_changes = @reorders + saved.outside_changes

// Picking a keyframe takes the playhead to it, so that the arm is in that pose.
pub fn pick(side: Side, index: Int) {
  selection.pick_keyframe(side, index)
  playback.seek(F64(arrival(side, index)))
}

// When the arm gets to a keyframe in this cycle, after its waits and delays.
pub fn arrival(side: Side, index: Int) -> Int {
  document.film.arrival(side, document.cell.program(side).arrival(index))
}

pub fn preview(side: Side, index: Int, keyframe: Keyframe) {
  edits.preview(plan => plan.with_keyframe(side, index, keyframe))
  pick(side, index)
}

pub fn change(side: Side, index: Int, keyframe: Keyframe) {
  edits.apply(plan => plan.with_keyframe(side, index, keyframe))
  pick(side, index)
}

// A finger that drags doesn't take the focus. So before it picks or moves a keyframe, this has to
// save any place that's being typed.
pub fn finish_typing() {
  if page.rect("input[type=number]:focus") is none { return }
  if browser.document.active_element is some(field) { field.blur() }
  await next_draw()
}

// A new keyframe goes after the one that's picked, and always before home.
live next_index = min((selection.keyframe else @program.home()) + 1, @program.home())
live program = document.cell.program(selection.side)

pub fn add_at(point: Point) {
  (side, index) = (selection.side, @next_index)
  keyframe = keyframe_between(@program.spot_before(index), side.spot_near(point))
  if edits.apply(plan => plan.with_new_keyframe(side, index, keyframe)) { pick(side, index) }
}

// Adds one a little way on from the last, toward the middle of the car, ready to be dragged.
pub fn add_nearby() {
  last = @program.spot_before(@next_index).point()
  add_at(
    last + Point {
      x: if last.x > 0.0 { -300.0 } else { 300.0 },
      y: 200.0 * F64(selection.side.facing),
    }
  )
}

pub fn remove_picked() {
  index = selection.keyframe else return
  if index == @program.home() { return }
  edits.apply(plan => plan.without_keyframe(selection.side, index))
  selection.clear()
}

pub action reorder(from: Int, to: Int) {
  queue if running

  side = selection.side
  await finish_typing()
  edits.apply(plan => plan.with_keyframe_moved(side, from, to))
  @reorders += 1
  pick(side, to)
}

pub fn flip_elbow() { edits.apply(plan => plan.with_elbow_flipped(selection.side)) }
