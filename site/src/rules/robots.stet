// A model of two robots that know only their programs, and the proof that they're safe. They share
// no clock, so either may take any time over any line.
import ./arm { Side }
import ./clashes { are_too_close }
import ./listing { Leg, Listing, listing_for }
import ./motion { Motion, welds_as_marked }
import ./review { Review }
import ./turns { keeps_turns, turns_are_kept }
import ./waits { Waits, can_reach }
import ./zone_number { ZoneNumber }
import ./zones { Stretch, Zone, is_free, keeps_to_places }

// A robot is under way on a leg from when its TAKE is done until its GIVE is, and `zones` are those
// that it has. Once it has done every leg, it waits at START for the other.
spec data Robot { leg: Size, is_under_way: Bool, zones: List<ZoneNumber> }
spec data Robots { amber: Robot, blue: Robot }

spec fn at_start(listing: Listing) -> Robot {
  Robot { leg: 0, is_under_way: false, zones: listing.starts_with }
}

spec fn Robot.is_done(self, listing: Listing) -> Bool { @leg >= listing.legs.size }

// Only a TAKE can keep a robot waiting.
spec fn Robot.can_go_on(self, listing: Listing, other: Robot) -> Bool {
  not @is_done(listing)
    and (@is_under_way or every zone in listing.legs[@leg].takes { not other.zones.has(zone) })
}

spec fn Robot.goes_on_to(self, after: Robot, listing: Listing, other: Robot) -> Bool {
  @can_go_on(listing, other)
    and after.is_under_way != @is_under_way
    and if @is_under_way {
      after.leg == @leg + 1 and every zone: ZoneNumber {
        after.zones.has(zone) == (@zones.has(zone) and not listing.legs[@leg].gives.has(zone))
      }
    } else {
      after.leg == @leg and every zone: ZoneNumber {
        after.zones.has(zone) == (@zones.has(zone) or listing.legs[@leg].takes.has(zone))
      }
    }
}

// One robot goes on, or both start the next cycle.
spec fn is_event(amber: Listing, blue: Listing, before: Robots, after: Robots) -> Bool {
  (after.blue == before.blue and before.amber.goes_on_to(after.amber, amber, before.blue))
    or (after.amber == before.amber and before.blue.goes_on_to(after.blue, blue, before.amber))
    or (before.amber.is_done(amber)
      and before.blue.is_done(blue)
      and after == Robots { amber: at_start(amber), blue: at_start(blue) })
}

spec fn runs_the_programs(amber: Listing, blue: Listing, history: [Robots]) -> Bool {
  history.size >= 1
    and history[0] == Robots { amber: at_start(amber), blue: at_start(blue) }
    and every at in 1..history.size { is_event(amber, blue, history[at - 1], history[at]) }
}

// A robot that's under way could be at any pose from the place that it left to the one ahead.
spec fn Robot.place(self, listing: Listing) -> Int {
  if @leg == 0 { 0 } else { listing.legs[@leg - 1].to }
}

spec fn Robot.furthest(self, listing: Listing) -> Int {
  if @is_under_way { listing.legs[@leg].to } else { @place(listing) }
}

// These hold in whatever order things happen, for any number of cycles.
pub proof fn the_programs_are_safe(
  review: Review,
  amber: Listing,
  blue: Listing,
  history: [Robots],
) {
  require listing_for(review, :amber) == amber and listing_for(review, :blue) == blue
  require runs_the_programs(amber, blue, history)

  spec now = history[history.size - 1]
  claim every zone: ZoneNumber { not (now.amber.zones.has(zone) and now.blue.zones.has(zone)) }
  claim every i in now.amber.place(amber)..=now.amber.furthest(amber) {
    every j in now.blue.place(blue)..=now.blue.furthest(blue) {
      is_free(review.waits.zones, i, j)
        and not are_too_close(review.amber.samples[i], review.blue.samples[j], review.clearance)
    }
  }

  // In each cycle, a chosen robot is through its zone before the other sets out on a leg into it.
  claim keeps_turns(
    review.unchosen,
    review.goes_first,
    now.amber.place(amber),
    now.blue.furthest(blue),
  )
  claim keeps_turns(
    review.unchosen,
    review.goes_first,
    now.amber.furthest(amber),
    now.blue.place(blue),
  )

  // Until both are done, one of them can go on.
  claim (now.amber.is_done(amber) and now.blue.is_done(blue))
    or now.amber.can_go_on(amber, now.blue)
    or now.blue.can_go_on(blue, now.amber)

  are_listed(review, amber, blue)
  stays_on_course(review.waits, amber, blue, history)
  one_can_go_on(review.waits, amber, blue, now)
  keep_their_turns(review, amber, blue, now)
}

spec fn is_weld(listing: Listing, leg: Leg) -> Bool {
  leg.is_spot_weld or listing.program.keyframes[leg.keyframe].is_seam
}

// There's no TAKE between two welds, so a robot never waits in one.
pub proof fn no_weld_waits(review: Review, side: Side, listing: Listing, index: Int) {
  require listing_for(review, side) == listing and 1 <= index < listing.legs.size
  require is_weld(listing, listing.legs[index - 1]) and is_weld(listing, listing.legs[index])
  claim listing.legs[index].takes.is_empty()

  spec leg = listing.legs[index]
  is_welding(review.motion(side), listing, listing.legs[index - 1])
  is_welding(review.motion(side), listing, leg)
  prove leg.from == listing.legs[index - 1].to and leg.keeps_to(review.waits, side)
  prove review.waits.route(side).is_mid_weld(leg.from)
  prove every zone: ZoneNumber { not leg.takes.has(zone) }
}

// The rest is the proof.

spec fn are_checked(waits: Waits, amber: Listing, blue: Listing) -> Bool {
  amber.side == :amber
    and blue.side == :blue
    and amber.keeps_to(waits)
    and blue.keeps_to(waits)
    and keeps_to_places(waits.zones, waits.amber, waits.blue)
    and is_free(waits.zones, 0, 0)
}

proof fn are_listed(review: Review, amber: Listing, blue: Listing) {
  require listing_for(review, :amber) == amber and listing_for(review, :blue) == blue
  claim are_checked(review.waits, amber, blue) and not review.waits.can_jam()
}

proof fn is_welding(motion: Motion, listing: Listing, leg: Leg) {
  require listing.program == motion.program and leg.is_part_of(motion.program)
  require is_weld(listing, leg)
  claim 0 <= leg.from and leg.to <= motion.route.last_pose()
  claim motion.route.welds[leg.from] and motion.route.welds[leg.to - 1]
}

spec fn Robot.is_inside(self, listing: Listing, stretch: Stretch) -> Bool {
  stretch.first <= @furthest(listing) and @place(listing) <= stretch.last
}

// The robot has just the zones that it could be inside.
spec fn Robot.has_its_zones(self, listing: Listing, waits: Waits) -> Bool {
  (@leg < listing.legs.size or (@leg == listing.legs.size and not @is_under_way))
    and every zone: ZoneNumber {
      @zones.has(zone)
        == (waits.has_zone(zone) and @is_inside(listing, waits.zone(zone).stretch(listing.side)))
    }
}

spec fn is_on_course(waits: Waits, amber: Listing, blue: Listing, now: Robots) -> Bool {
  now.amber.has_its_zones(amber, waits)
    and now.blue.has_its_zones(blue, waits)
    and can_reach(waits.zones, now.amber.place(amber), now.blue.place(blue))
    and every zone: ZoneNumber { not (now.amber.zones.has(zone) and now.blue.zones.has(zone)) }
}

proof fn stays_on_course(waits: Waits, amber: Listing, blue: Listing, history: [Robots]) {
  require are_checked(waits, amber, blue) and runs_the_programs(amber, blue, history)

  spec now = history[history.size - 1]
  claim is_on_course(waits, amber, blue, now)

  if history.size > 1 {
    stays_on_course(waits, amber, blue, history[..history.size - 1])
    goes_on_course(waits, amber, blue, history[history.size - 2], now)
  }
}

proof fn goes_on_course(
  waits: Waits,
  amber: Listing,
  blue: Listing,
  before: Robots,
  after: Robots,
) {
  require are_checked(waits, amber, blue) and is_on_course(waits, amber, blue, before)
  require is_event(amber, blue, before, after)
  claim is_on_course(waits, amber, blue, after)

  keep_apart(waits, amber, blue, before)
  spec (i, j) = (before.amber.place(amber), before.blue.place(blue))
  if after.blue == before.blue and before.amber.goes_on_to(after.amber, amber, before.blue) {
    keeps_its_zones(waits, amber, before.amber, after.amber, before.blue)
    reaches(waits.zones, i, j, after.amber.place(amber), j)
  } else if after.amber == before.amber and before.blue.goes_on_to(after.blue, blue, before.amber) {
    keeps_its_zones(waits, blue, before.blue, after.blue, before.amber)

    // As for Amber, the leg only leads to poses that the search for jams has looked at.
    reaches(waits.zones, i, j, i, after.blue.place(blue))
  }
}

// No zone starts or ends part way through a leg, so its TAKE and its GIVE are all that's needed.
proof fn keeps_its_zones(
  waits: Waits,
  listing: Listing,
  before: Robot,
  after: Robot,
  other: Robot,
) {
  require listing.keeps_to(waits) and keeps_to_places(waits.zones, waits.amber, waits.blue)
  require before.has_its_zones(listing, waits) and before.goes_on_to(after, listing, other)
  claim after.has_its_zones(listing, waits)
  claim before.place(listing) <= after.place(listing) <= before.furthest(listing)
}

proof fn keep_apart(waits: Waits, amber: Listing, blue: Listing, now: Robots) {
  require are_checked(waits, amber, blue) and is_on_course(waits, amber, blue, now)
  claim 0 <= now.amber.place(amber) <= now.amber.furthest(amber) <= waits.amber.last_pose()
  claim 0 <= now.blue.place(blue) <= now.blue.furthest(blue) <= waits.blue.last_pose()
  claim every i in now.amber.place(amber)..=now.amber.furthest(amber) {
    every j in now.blue.place(blue)..=now.blue.furthest(blue) { is_free(waits.zones, i, j) }
  }
}

proof fn reaches(zones: [Zone], amber: Int, blue: Int, to_amber: Int, to_blue: Int) {
  require can_reach(zones, amber, blue) and amber <= to_amber and blue <= to_blue
  require every i in amber..=to_amber {
    every j in blue..=to_blue { is_free(zones, i, j) }
  }

  claim can_reach(zones, to_amber, to_blue)
  decreases to_amber - amber + to_blue - blue

  if amber < to_amber {
    reaches(zones, amber, blue, to_amber - 1, to_blue)
  } else if blue < to_blue {
    reaches(zones, amber, blue, to_amber, to_blue - 1)
  }
}

proof fn keep_their_turns(review: Review, amber: Listing, blue: Listing, now: Robots) {
  require are_checked(review.waits, amber, blue) and is_on_course(review.waits, amber, blue, now)

  spec (i, j) = (now.amber.place(amber), now.blue.place(blue))
  spec (next_i, next_j) = (now.amber.furthest(amber), now.blue.furthest(blue))
  claim keeps_turns(review.unchosen, review.goes_first, i, next_j)
  claim keeps_turns(review.unchosen, review.goes_first, next_i, j)

  keep_apart(review.waits, amber, blue, now)

  // Blue could finish its leg while Amber stays where it is, and that keeps the turns.
  reaches(review.waits.zones, i, j, i, next_j)
  turns_are_kept(review.waits.zones, review.unchosen, review.goes_first, i, next_j)
  reaches(review.waits.zones, i, j, next_i, j)

  // So does Amber's leg.
  turns_are_kept(review.waits.zones, review.unchosen, review.goes_first, next_i, j)
}

proof fn one_can_go_on(waits: Waits, amber: Listing, blue: Listing, now: Robots) {
  require are_checked(waits, amber, blue) and is_on_course(waits, amber, blue, now)
  require not waits.can_jam()
  claim (now.amber.is_done(amber) and now.blue.is_done(blue))
    or now.amber.can_go_on(amber, now.blue)
    or now.blue.can_go_on(blue, now.amber)

  keep_apart(waits, amber, blue, now)
  prove not waits.is_jammed(now.amber.place(amber), now.blue.place(blue))
}
