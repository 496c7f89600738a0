// The playhead, and where it puts the arms.
import ../rules/arm { Shape, Side }
import ../rules/program { ticks_a_second }
import ../rules/spans { Activity }
import ./document

// This is in ticks. It may be past the end of a cycle that has since got shorter.
var playhead = first_wait()
pub var is_playing = false

pub live moment = min(@playhead, F64(document.film.length()))

// The poses that the arms are in. Those of a rejected plan stay where they would be stuck.
pub live progress = document.jam else document.film.frame_at(@moment)

pub fn shape_of(side: Side) -> Shape {
  motion = document.review.motion(side)
  if document.jam is some(jam) { return motion.samples[jam.of(side)].shape }
  document.film.shape_at(motion, @moment)
}

pub fn activity_of(side: Side) -> Activity? {
  if document.jam is some(jam) {
    return :waiting(try document.review.waits.zone_ahead(side, jam))
  }

  document.track_of(side).first_where(span => span.has(@moment))?.activity
}

pub fn seek(moment: F64) {
  @is_playing = false
  @playhead = moment.clamp(0.0, F64(document.film.length()))
}

// A plan opens at the moment that's most worth seeing.
pub fn seek_first_wait() { seek(first_wait()) }

fn first_wait() -> F64 {
  waits =
    Side.all.flat_map(side => document.track_of(side)).filter(span => span.activity is :waiting(_))
  F64(waits.map(span => span.start).min() else 0)
}

pub fn play_or_pause() {
  if @is_playing or document.jam is not none { return seek(@moment) }
  if @moment >= F64(document.film.length()) { @playhead = 0.0 }
  @is_playing = true
}

task play {
  run while @is_playing

  var last_frame = await Window.next_frame()
  loop {
    now = await Window.next_frame()

    // A hidden tab gets no frames, and shouldn't skip ahead when it's shown again.
    @playhead += min(now - last_frame, 100.0) / 1000.0 * F64(ticks_a_second)
    last_frame = now
    if @playhead >= F64(document.film.length()) { return seek(@playhead) }
  }
}

task stop_when_rejected {
  run while document.jam is not none

  @is_playing = false
}
