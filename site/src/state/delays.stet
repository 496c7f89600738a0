// Adding, changing and removing delays.
import ../rules/arm { Side }
import ../rules/delay { Delay }
import ../rules/film { with_waits, without_waits }
import ./document
import ./edits
import ./playback
import ./saved
import ./selection

pub const usual_length = 20

pub fn fresh() -> Delay {
  Delay { id: saved.plan.unused_delay_id(), side: :amber, at: 0, length: usual_length }
}

// Moves a delay to the pose that an arm would be in at this moment, if it weren't for that delay.
// It isn't moved back to a keyframe, since it has to keep its own time if the switch is turned off.
pub fn placed(delay: Delay, side: Side, moment: F64) -> Delay {
  others = saved.plan.without_delay(delay.id).delays
  film = with_waits(document.review, others) else without_waits(document.review, others)
  wanted = Delay { ..delay, side, at: film.frame_at(moment).of(side) }
  Delay { ..wanted, at: wanted.pose(document.review.waits.route(side).stopping_anywhere()) }
}

pub fn add_at_playhead(side: Side) {
  delay = placed(fresh(), side, playback.moment)
  if edits.apply(plan => plan.with_delay(delay)) { selection.pick_delay(delay.id) }
}

// Shows a delay in place of the one that has its id, or as a new one.
pub fn preview(delay: Delay) { edits.preview(plan => plan.with_delay(delay)) }

pub fn remove(id: Int) { edits.apply(plan => plan.without_delay(id)) }
