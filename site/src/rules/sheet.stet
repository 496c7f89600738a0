// The waits as a sheet to type into the robots, and the proof that robots which follow it are safe.
import ./arm { Side }
import ./waits { Interlock, Waits, can_reach }
import ./zone_number { ZoneNumber, number_at }
import ./zones { Zone, is_free }

// The poses at which an arm asks for a zone and gives it back. It doesn't ask for one that it
// starts in, or give back one that it ends in.
pub data Reservation { asks_at: Int?, gives_back_at: Int? }

pub fn reservation(waits: Waits, side: Side, zone: Zone) -> Reservation {
  claim every pose in 0..=waits.route(side).last_pose() {
    holds(result, Robot { pose, is_moving: false }) == zone.stretch(side).has(pose)
  }

  (stretch, end) = (zone.stretch(side), waits.route(side).last_pose())
  Reservation {
    asks_at: if stretch.first == 0 { none } else { stretch.gate() },
    gives_back_at: if stretch.last >= end { none } else { stretch.last + 1 },
  }
}

// The other zones that an arm has to take together with this one.
pub fn taken_with(waits: Waits, side: Side, number: ZoneNumber) -> List<ZoneNumber> {
  require waits.has_zone(number)
  spec asks_at = reservation(waits, side, waits.zone(number)).asks_at
  claim every other: ZoneNumber {
    result.has(other)
      == (waits.has_zone(other)
        and other != number
        and asks_at is not none
        and reservation(waits, side, waits.zone(other)).asks_at == asks_at)
  }

  gate = reservation(waits, side, waits.zone(number)).asks_at else return []
  var others = List<ZoneNumber>()
  for index, zone in waits.zones {
    other = number_at(index)
    if other != number and reservation(waits, side, zone).asks_at == gate { others.push(other) }
  }

  others
}

// The rest is a model of two robots that know only the sheet. They share no clock, so either may
// hesitate for any time, and take any time over a step.

// A robot is at a pose, or on its way from there to the next.
spec data Robot { pose: Size, is_moving: Bool }
spec data Robots { amber: Robot, blue: Robot }

spec fn Robots.of(self, side: Side) -> Robot {
  if side == :amber { @amber } else { @blue }
}

// A robot takes all of a pose's zones as it sets out from there, and has none of them while it
// waits. It gives a zone back as it arrives, which is before it asks for any more.
spec fn holds(reserved: Reservation, robot: Robot) -> Bool {
  has_taken = if reserved.asks_at is some(pose) {
    robot.pose > pose or (robot.pose == pose and robot.is_moving)
  } else {
    true
  }

  has_given_back = reserved.gives_back_at is some(pose) and robot.pose >= pose
  has_taken and not has_given_back
}

spec fn can_set_out(waits: Waits, now: Robots, side: Side) -> Bool {
  robot = now.of(side)
  not robot.is_moving and robot.pose < waits.route(side).last_pose() and every zone in waits.zones {
    if reservation(waits, side, zone).asks_at == robot.pose {
      not holds(reservation(waits, side.other(), zone), now.of(side.other()))
    }
  }
}

// One robot sets out on a step, or arrives.
spec fn is_event(waits: Waits, before: Robots, after: Robots) -> Bool {
  any side: Side {
    robot = before.of(side)
    after.of(side.other()) == before.of(side.other())
      and if robot.is_moving {
        after.of(side).pose == robot.pose + 1 and not after.of(side).is_moving
      } else {
        can_set_out(waits, before, side) and after.of(side) == Robot { ..robot, is_moving: true }
      }
  }
}

spec fn follows_the_sheet(waits: Waits, history: [Robots]) -> Bool {
  home = Robot { pose: 0, is_moving: false }
  history.size >= 1
    and history[0] == Robots { amber: home, blue: home }
    and every at in 1..history.size { is_event(waits, history[at - 1], history[at]) }
}

// A robot that's moving counts as being at both ends of its step.
spec fn Robot.furthest(self) -> Int {
  if @is_moving { @pose + 1 } else { @pose }
}

spec fn share_no_zone(zones: [Zone], now: Robots) -> Bool {
  is_free(zones, now.amber.pose, now.blue.pose)
    and is_free(zones, now.amber.furthest(), now.blue.pose)
    and is_free(zones, now.amber.pose, now.blue.furthest())
    and is_free(zones, now.amber.furthest(), now.blue.furthest())
}

// The three rules hold for such robots, in whatever order things happen.
pub proof fn the_sheet_is_safe(interlock: Interlock, history: [Robots]) {
  require follows_the_sheet(interlock.waits, history)

  spec waits = interlock.waits
  spec now = history[history.size - 1]
  claim share_no_zone(waits.zones, now)

  // A robot is never refused in the middle of a weld.
  claim every side: Side {
    if waits.route(side).is_mid_weld(now.of(side).pose) {
      now.of(side).is_moving or can_set_out(waits, now, side)
    }
  }

  // Until both are home, one of them can go on.
  claim waits.is_finished(now.amber.pose, now.blue.pose)
    or any side: Side { now.of(side).is_moving or can_set_out(waits, now, side) }

  stays_on_course(interlock, history)
}

// The robots only get to poses that the search for jams has looked at.
proof fn stays_on_course(interlock: Interlock, history: [Robots]) {
  require follows_the_sheet(interlock.waits, history)

  spec waits = interlock.waits
  spec now = history[history.size - 1]
  claim share_no_zone(waits.zones, now) and can_reach(waits.zones, now.amber.pose, now.blue.pose)
  claim now.amber.furthest() <= waits.amber.last_pose()
    and now.blue.furthest() <= waits.blue.last_pose()

  if history.size > 1 { stays_on_course(interlock, history[..history.size - 1]) }
}
