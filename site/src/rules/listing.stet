// The programs that the robots run, as the zones to take and give back round each move and weld.
import ./arm { Side }
import ./motion { has_places }
import ./program { Program }
import ./review { Review }
import ./sheet { reservation }
import ./waits { Waits }
import ./zone_number { ZoneNumber, number_at }

// A leg goes from one place to the next: to a keyframe, or through its spot weld. The arm takes
// some zones before it, and gives some back after it.
pub data Leg {
  keyframe: Int,
  is_spot_weld: Bool,
  from: Int,
  to: Int,
  takes: List<ZoneNumber>,
  gives: List<ZoneNumber>,
}

pub data Listing { side: Side, program: Program, starts_with: List<ZoneNumber>, legs: List<Leg> }

// The leg is the way to its keyframe, or else that keyframe's spot weld.
pub spec fn Leg.is_part_of(self, program: Program) -> Bool {
  0 <= @keyframe < program.keyframes.size
    and @from < @to
    and if @is_spot_weld {
      @from == program.arrival(@keyframe) and @to == program.departure(@keyframe + 1)
    } else {
      @from == program.departure(@keyframe) and @to == program.arrival(@keyframe)
    }
}

// The legs follow each other, from the start of the program to this tick.
pub spec fn lead_to(legs: [Leg], end: Int) -> Bool {
  if legs.is_empty() { return end == 0 }
  legs[0].from == 0
    and legs[legs.size - 1].to == end
    and every index in 1..legs.size { legs[index].from == legs[index - 1].to }
}

// These are just the zones that the table has the arm ask for at this pose, or have from the start.
pub spec fn are_asked_at(numbers: [ZoneNumber], waits: Waits, side: Side, pose: Int?) -> Bool {
  every number: ZoneNumber {
    numbers.has(number)
      == (waits.has_zone(number) and reservation(waits, side, waits.zone(number)).asks_at == pose)
  }
}

pub spec fn are_given_back_at(numbers: [ZoneNumber], waits: Waits, side: Side, pose: Int) -> Bool {
  every number: ZoneNumber {
    numbers.has(number)
      == (waits.has_zone(number)
        and reservation(waits, side, waits.zone(number)).gives_back_at == pose)
  }
}

// The leg passes no place, so there's no zone to take or give back on the way.
pub spec fn Leg.keeps_to(self, waits: Waits, side: Side) -> Bool {
  0 <= @from < @to <= waits.route(side).last_pose()
    and are_asked_at(@takes, waits, side, @from)
    and are_given_back_at(@gives, waits, side, @to)
    and every pose in @from + 1..@to { waits.route(side).is_between_places(pose) }
}

pub spec fn Listing.keeps_to(self, waits: Waits) -> Bool {
  lead_to(@legs, waits.route(@side).last_pose())
    and are_asked_at(@starts_with, waits, @side, none)
    and every leg in @legs { leg.keeps_to(waits, @side) }
}

// A robot can only run a plan that's accepted, and that stops only at keyframes.
pub fn listing_for(review: Review, side: Side) -> Listing? {
  claim (result is not none) == (review.stops_only_at_keyframes and review.jam() is none)
  claim if result is some(listing) {
    listing.side == side
      and listing.program == review.motion(side).program
      and listing.keeps_to(review.waits)
      and every leg in listing.legs { leg.is_part_of(listing.program) }
  }

  if not review.stops_only_at_keyframes or review.jam() is not none { return none }

  (program, waits) = (review.motion(side).program, review.waits)
  var legs = List<Leg>()
  for index, keyframe in program.keyframes {
    invariant lead_to(legs, program.departure(index))
    invariant every leg in legs { leg.is_part_of(program) and leg.keeps_to(waits, side) }

    legs.push(leg_of(waits, side, program, index, false))
    if keyframe.spot_weld > 0 { legs.push(leg_of(waits, side, program, index, true)) }
  }

  Listing { side, program, starts_with: asked_at(waits, side, none), legs }
}

fn leg_of(waits: Waits, side: Side, program: Program, keyframe: Int, is_spot_weld: Bool) -> Leg {
  proved require has_places(waits.route(side), program, true)
  proved require waits.route(side).last_pose() == program.duration()
  proved require 0 <= keyframe < program.keyframes.size
  proved require not is_spot_weld or program.keyframes[keyframe].spot_weld > 0
  claim result.keyframe == keyframe and result.is_spot_weld == is_spot_weld
  claim result.is_part_of(program) and result.keeps_to(waits, side)

  from = if is_spot_weld { program.arrival(keyframe) } else { program.departure(keyframe) }
  to = if is_spot_weld { program.departure(keyframe + 1) } else { program.arrival(keyframe) }
  (takes, gives) = (asked_at(waits, side, from), given_back_at(waits, side, to))
  Leg { keyframe, is_spot_weld, from, to, takes, gives }
}

fn asked_at(waits: Waits, side: Side, pose: Int?) -> List<ZoneNumber> {
  claim are_asked_at(result, waits, side, pose)

  var found = List<ZoneNumber>()
  for index, zone in waits.zones {
    if reservation(waits, side, zone).asks_at == pose { found.push(number_at(index)) }
  }

  found
}

fn given_back_at(waits: Waits, side: Side, pose: Int) -> List<ZoneNumber> {
  claim are_given_back_at(result, waits, side, pose)

  var found = List<ZoneNumber>()
  for index, zone in waits.zones {
    if reservation(waits, side, zone).gives_back_at == pose { found.push(number_at(index)) }
  }

  found
}
