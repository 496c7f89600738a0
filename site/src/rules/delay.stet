// A hesitation that the engineer adds to one arm, to see what it would cost.
import json { Json }
import ./arm { Side }
import ./route { Route }

pub const longest_delay = 80
pub type DelayLength = Int where 1 <= it <= longest_delay

// `at` is a tick of the arm's own program, so a delay stays with its move when other things run
// late.
pub data Delay { key id: Size, side: Side, at: Size, length: DelayLength }
pub Delay is Json

// The pose in which the arm stands still. A delay that falls where the arm can't stand, as in a
// weld, is served at the last pose where it can. One that's past the end counts as just before it.
pub fn Delay.pose(self, route: Route) -> Int {
  spec asked = if @at < route.last_pose() { @at } else { max(route.last_pose() - 1, 0) }
  claim 0 <= result <= asked and route.can_stand(result)
  claim every later in result + 1..=asked { not route.can_stand(later) }

  route.last_stop(max(min(@at, route.last_pose() - 1), 0))
}

// Delays in the same place add up.
pub spec fn total_delay(delays: [Delay], side: Side, route: Route, pose: Int) -> Int {
  delays.sum(delay => if delay.side == side and delay.pose(route) == pose {
    delay.length
  } else {
    0
  })
}

pub spec fn time_lost(delays: [Delay], side: Side) -> Int {
  delays.sum(delay => if delay.side == side { delay.length } else { 0 })
}

// For each of an arm's poses, the number of ticks that its delays hold it there.
pub fn holds(delays: [Delay], side: Side, route: Route) -> List<Size> {
  claim result.size == route.last_pose() + 1
  claim every pose in 0..result.size { result[pose] == total_delay(delays, side, route, pose) }
  claim result.sum() == time_lost(delays, side)
  claim route.last_pose() == 0 or result[route.last_pose()] == 0
  claim every pose in 0..result.size {
    if not route.can_stand(pose) { result[pose] == 0 }
  }

  var ticks = List.filled(route.last_pose() + 1, Size(0))
  for delay in delays {
    if delay.side == side { ticks[delay.pose(route)] += delay.length }
  }

  ticks
}
