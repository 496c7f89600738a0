// The arms that are drawn in outline. They show the poses under the pointer on the map, or else
// where the arms would be by now with no waits.
import ../rules/arm { Shape, Side }
import ../rules/clashes { Progress }
import ./document
import ./playback

pub var are_wanted = false
var pointed_at: Progress? = none

// The plan can change under a pointer that's resting on the map.
pub live peek = if @pointed_at is some(at)
    and Side.all.all(side => at.of(side) < document.review.motion(side).samples.size) {
  some(at)
} else {
  none
}

// The outlines stop where they collide. For a rejected plan they always show and don't stop, since
// they're the only way to see its programs.
live crash = match document.unguarded_approach {
  :collision(at) if at <= playback.moment and document.jam is none => some(at)
  else => none
}

pub live are_shown = @peek is not none
  or if document.jam is none { @are_wanted } else { playback.moment > 0.0 }

pub live are_clashing = if @peek is some(at) {
  document.review.clashes.has(at.amber, at.blue)
} else {
  @crash is not none
}

pub fn shape_of(side: Side) -> Shape {
  motion = document.review.motion(side)
  if @peek is some(at) { return motion.samples[at.of(side)].shape }
  document.unguarded.shape_at(motion, @crash else playback.moment)
}

pub fn want(is_on: Bool) { @are_wanted = is_on }
pub fn peek_at(poses: Progress?) { @pointed_at = poses }

pub fn show_at(moment: F64) {
  @are_wanted = true
  playback.seek(moment)
}
