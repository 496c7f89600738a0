// The programs that the robots run, as the zones to take and give back round each move and weld.
import ./arm { Side }
import ./program { Program }
import ./review { Review }
import ./sheet { reservation }
import ./waits { Waits }

// A leg goes from one place to the next: to a keyframe, or through its spot weld. The arm takes
// some zones before it, and gives some back after it. A zone is its position in the list of zones.
pub data Leg {
  keyframe: Int,
  is_spot_weld: Bool,
  from: Int,
  to: Int,
  takes: List<Int>,
  gives: List<Int>,
}

pub data Listing { side: Side, program: Program, starts_with: List<Int>, legs: List<Leg> }

// A robot can only run a plan that's accepted, and that stops only at keyframes.
pub fn listing_for(review: Review, side: Side) -> Listing? {
  if not review.stops_only_at_keyframes or review.jam() is not none { return none }

  (program, waits) = (review.motion(side).program, review.waits)
  var legs = List<Leg>()
  for index, keyframe in program.keyframes {
    legs.push(leg_of(waits, side, program, index, false))
    if keyframe.spot_weld > 0 { legs.push(leg_of(waits, side, program, index, true)) }
  }

  Listing { side, program, starts_with: asked_at(waits, side, none), legs }
}

fn leg_of(waits: Waits, side: Side, program: Program, keyframe: Int, is_spot_weld: Bool) -> Leg {
  from = if is_spot_weld { program.arrival(keyframe) } else { program.departure(keyframe) }
  to = if is_spot_weld { program.departure(keyframe + 1) } else { program.arrival(keyframe) }
  (takes, gives) = (asked_at(waits, side, from), given_back_at(waits, side, to))
  Leg { keyframe, is_spot_weld, from, to, takes, gives }
}

fn asked_at(waits: Waits, side: Side, pose: Int?) -> List<Int> {
  var found = List<Int>()
  for index, zone in waits.zones {
    if reservation(waits, side, zone).asks_at == pose { found.push(index) }
  }

  found
}

fn given_back_at(waits: Waits, side: Side, pose: Int) -> List<Int> {
  var found = List<Int>()
  for index, zone in waits.zones {
    if reservation(waits, side, zone).gives_back_at == pose { found.push(index) }
  }

  found
}
