// Runs one cycle, a tick at a time, with the waits in force and any delays.
import ./clashes { Progress }
import ./delay { Delay, holds }
import ./route { Route }
import ./waits { Interlock, Waits, can_reach }
import ./zones { is_free }

// In one tick an arm stays or takes one step, and it never stays in the middle of a weld.
pub spec fn is_fair_step(route: Route, from: Int, to: Int) -> Bool {
  0 <= from <= to <= route.last_pose()
    and (to == from + 1 or (to == from and not route.is_mid_weld(from)))
}

// The arms share no zone during a tick, whichever of them finishes its step first.
pub spec fn is_safe_tick(waits: Waits, from: Progress, to: Progress) -> Bool {
  is_fair_step(waits.amber, from.amber, to.amber)
    and is_fair_step(waits.blue, from.blue, to.blue)
    and is_free(waits.zones, to.amber, from.blue)
    and is_free(waits.zones, from.amber, to.blue)
    and is_free(waits.zones, to.amber, to.blue)
}

// Returns where the arms are at each tick, from the start until both are home.
pub fn run(interlock: Interlock, delays: [Delay]) -> List<Progress> {
  spec waits = interlock.waits
  claim terminates
  claim result.size >= 1 and result[0].amber == 0 and result[0].blue == 0
  claim waits.is_finished(result[result.size - 1].amber, result[result.size - 1].blue)
  claim every frame in result { is_free(waits.zones, frame.amber, frame.blue) }
  claim every tick in 1..result.size { is_safe_tick(waits, result[tick - 1], result[tick]) }

  amber_holds = holds(delays, :amber, interlock.waits.amber)
  blue_holds = holds(delays, :blue, interlock.waits.blue)
  var at = Progress { amber: 0, blue: 0 }
  var amber_held = amber_holds[0], blue_held = blue_holds[0]
  var frames: List<Progress> = [at]
  while not interlock.waits.is_finished(at.amber, at.blue) {
    // The interlock has no jam that can be reached, so an arm moves unless a delay is running down.
    invariant can_reach(waits.zones, at.amber, at.blue)
    invariant frames.size >= 1 and frames[frames.size - 1] == at
    decreases (
      waits.amber.last_pose() - at.amber + waits.blue.last_pose() - at.blue,
      amber_held + blue_held,
    )

    next = step(interlock, at, amber_held > 0, blue_held > 0)
    amber_held = if next.amber > at.amber {
      amber_holds[next.amber]
    } else {
      max(amber_held - 1, 0)
    }

    blue_held = if next.blue > at.blue { blue_holds[next.blue] } else { max(blue_held - 1, 0) }
    at = next
    frames.push(at)
  }

  frames
}

// Each arm that isn't held takes a step, unless that would take it into a zone where the other is.
// A zone goes to whichever gets there first, and to Amber if they come to it together.
fn step(interlock: Interlock, at: Progress, is_amber_held: Bool, is_blue_held: Bool) -> Progress {
  spec waits = interlock.waits
  proved require 0 <= at.amber <= waits.amber.last_pose() and 0 <= at.blue <= waits.blue.last_pose()
  proved require can_reach(waits.zones, at.amber, at.blue)
  proved require not (is_amber_held and waits.amber.is_mid_weld(at.amber))
  proved require not (is_blue_held and waits.blue.is_mid_weld(at.blue))
  claim is_safe_tick(waits, at, result) and can_reach(waits.zones, result.amber, result.blue)
  claim result != at or is_amber_held or is_blue_held or waits.is_finished(at.amber, at.blue)

  zones = interlock.waits.zones
  var next = at
  if not is_amber_held
      and at.amber < interlock.waits.amber.last_pose()
      and is_free(zones, at.amber + 1, at.blue) {
    next.amber += 1
  }

  if not is_blue_held
      and at.blue < interlock.waits.blue.last_pose()
      and is_free(zones, at.amber, at.blue + 1)
      and is_free(zones, next.amber, at.blue + 1) {
    next.blue += 1
  }

  next
}
