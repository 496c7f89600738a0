// Answers questions about a cycle that has been run, such as where an arm is at some moment.
import ./arm { Shape, Side }
import ./clashes { Progress }
import ./delay { Delay }
import ./motion { Motion }
import ./review { Review }
import ./run { run }
import ./waits { Waits, check }
import ./zones { Stretch }

// There's a frame for each tick of the cycle, and one more for its end.
pub data Film { frames: List<Progress> } where frames.size >= 1

// The cycle as it runs with its waits. A rejected plan has none.
pub fn with_waits(review: Review, delays: [Delay]) -> Film? {
  Film { frames: try review.frames(delays) }
}

// What the arms would do if nothing made them wait. This is only ever drawn in outline.
pub fn without_waits(review: Review, delays: [Delay]) -> Film {
  :accepted(unguarded) =
    check(Waits { ..review.waits, zones: [] }) else panic("arms with no zones can't jam")
  Film { frames: run(unguarded, delays) }
}

pub fn Film.length(self) -> Int { @frames.size - 1 }

// The frame for the tick that a moment is in. Moments are in ticks, and may fall between two.
pub fn Film.frame_at(self, moment: F64) -> Progress {
  @frames[moment.floor().to_int_clamped(0, @length())]
}

pub fn Film.shape_at(self, motion: Motion, moment: F64) -> Shape {
  (from, to) = (@frame_at(moment).of(motion.side), @frame_at(moment + 1.0).of(motion.side))
  motion.side.shape(motion.pose_at(F64(from) + F64(to - from) * (moment - moment.floor())))
}

// The tick at which an arm gets to a pose, or the end of the cycle if it has no such pose.
pub fn Film.arrival(self, side: Side, pose: Int) -> Int {
  min(@frames.partition_point(frame => frame.of(side) < pose), @length())
}

// The ticks at which an arm enters a stretch, and at which it's out again.
pub fn Film.time_inside(self, side: Side, stretch: Stretch) -> (Int, Int) {
  (@arrival(side, stretch.first), @arrival(side, stretch.last + 1))
}

// How near the arms come to each other: they touch at some moment, or they leave some millimeters.
pub type Approach = collision(moment: F64) | miss(gap: F64)

// A miss is right to within this many millimeters, and arms that are this near count as touching.
const precision = 0.5

// Quick arms can pass through each other between any two fixed looks. So each look comes as soon as
// the arms could have got nearer than they've yet been.
pub fn Film.closest_approach(self, review: Review) -> Approach {
  // Starting from the narrowest gap at a whole tick saves most of the looks.
  var narrowest = F64.infinity()
  for tick in 0..=@length() { narrowest = min(narrowest, @gap_at(review, F64(tick))) }

  for tick in 0..@length() {
    speed = @travel_in(review.amber, tick) + @travel_in(review.blue, tick)
    var moment = F64(tick)
    while moment < F64(tick + 1) {
      gap = @gap_at(review, moment)
      if gap <= precision { return :collision(moment) }
      if speed == 0.0 { break }
      narrowest = min(narrowest, gap)
      moment += (gap - max(narrowest - precision, 0.0)) / speed
    }
  }

  :miss(narrowest)
}

fn Film.gap_at(self, review: Review, moment: F64) -> F64 {
  @shape_at(review.amber, moment).gap_to(@shape_at(review.blue, moment))
}

// No part of the arm goes further than this between a tick and the next.
fn Film.travel_in(self, motion: Motion, tick: Int) -> F64 {
  (from, to) = (@frames[tick].of(motion.side), @frames[tick + 1].of(motion.side))
  motion.samples[from].pose.travel_to(motion.samples[to].pose)
}
