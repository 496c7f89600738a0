// Runs one cycle, a tick at a time, with the waits in force and any delays.
import ./arm { Side }
import ./clashes { Progress }
import ./delay { Delay, holds, time_lost, total_delay }
import ./route { Route }
import ./waits { Interlock, Waits, can_reach }
import ./zones { is_free }

// In one tick an arm stays or takes one step, and it only stays where it can stand.
pub spec fn is_fair_step(route: Route, from: Int, to: Int) -> Bool {
  0 <= from <= to <= route.last_pose()
    and (to == from + 1 or (to == from and route.can_stand(from)))
}

// The arms share no zone during a tick, whichever of them finishes its step first.
pub spec fn is_safe_tick(waits: Waits, from: Progress, to: Progress) -> Bool {
  is_fair_step(waits.amber, from.amber, to.amber)
    and is_fair_step(waits.blue, from.blue, to.blue)
    and is_free(waits.zones, to.amber, from.blue)
    and is_free(waits.zones, from.amber, to.blue)
    and is_free(waits.zones, to.amber, to.blue)
}

// Whether an arm has already stood in this tick's pose for as long as its delays there last.
pub spec fn has_served(
  frames: [Progress],
  tick: Int,
  side: Side,
  waits: Waits,
  delays: [Delay],
) -> Bool {
  pose = frames[tick].of(side)
  since = tick - total_delay(delays, side, waits.route(side), pose)
  0 <= since <= tick and frames[since].of(side) == pose
}

// An arm steps as soon as it has served its delays and the way is clear, and never sooner. Blue's
// way isn't clear if Amber takes the zone in the same tick.
pub spec fn is_prompt_tick(frames: [Progress], tick: Int, waits: Waits, delays: [Delay]) -> Bool {
  (from, to) = (frames[tick - 1], frames[tick])
  is_amber_clear =
    from.amber < waits.amber.last_pose() and is_free(waits.zones, from.amber + 1, from.blue)
  is_blue_clear = from.blue < waits.blue.last_pose()
    and is_free(waits.zones, from.amber, from.blue + 1)
    and is_free(waits.zones, to.amber, from.blue + 1)
  (to.amber > from.amber)
      == (is_amber_clear and has_served(frames, tick - 1, :amber, waits, delays))
    and (to.blue > from.blue)
      == (is_blue_clear and has_served(frames, tick - 1, :blue, waits, delays))
}

// Returns where the arms are at each tick, from the start until both are home.
pub fn run(interlock: Interlock, delays: [Delay]) -> List<Progress> {
  spec waits = interlock.waits
  claim terminates
  claim result.size >= 1 and result[0].amber == 0 and result[0].blue == 0
  claim waits.is_finished(result[result.size - 1].amber, result[result.size - 1].blue)
  claim every frame in result { is_free(waits.zones, frame.amber, frame.blue) }
  claim every frame in result { can_reach(waits.zones, frame.amber, frame.blue) }
  claim every tick in 1..result.size { is_safe_tick(waits, result[tick - 1], result[tick]) }
  claim every tick in 1..result.size { is_prompt_tick(result, tick, waits, delays) }
  claim every side: Side {
    steps = waits.route(side).last_pose()
    steps == 0 or result.size - 1 >= steps + time_lost(delays, side)
  }

  amber_holds = holds(delays, :amber, interlock.waits.amber)
  blue_holds = holds(delays, :blue, interlock.waits.blue)
  var at = Progress { amber: 0, blue: 0 }
  var amber_held = amber_holds[0], blue_held = blue_holds[0]
  var frames: List<Progress> = [at]
  spec var amber_since = 0
  spec var blue_since = 0
  while not interlock.waits.is_finished(at.amber, at.blue) {
    // The interlock has no jam that can be reached, so an arm moves unless a delay is running down.
    invariant can_reach(waits.zones, at.amber, at.blue)
    invariant frames.size >= 1 and frames[frames.size - 1] == at
    invariant is_there_since(frames, :amber, amber_since)
      and is_there_since(frames, :blue, blue_since)
    invariant amber_held == max(amber_since + amber_holds[at.amber] - (frames.size - 1), 0)
    invariant blue_held == max(blue_since + blue_holds[at.blue] - (frames.size - 1), 0)
    invariant frames.size - 1 + amber_held >= at.amber + amber_holds[..at.amber + 1].sum()
    invariant frames.size - 1 + blue_held >= at.blue + blue_holds[..at.blue + 1].sum()
    decreases (
      waits.amber.last_pose() - at.amber + waits.blue.last_pose() - at.blue,
      amber_held + blue_held,
    )

    next = step(interlock, at, amber_held > 0, blue_held > 0)
    amber_held = if next.amber > at.amber {
      amber_holds[next.amber]
    } else {
      max(amber_held - 1, 0)
    }

    blue_held = if next.blue > at.blue { blue_holds[next.blue] } else { max(blue_held - 1, 0) }
    spec amber_since = if next.amber > at.amber { frames.size } else { amber_since }
    spec blue_since = if next.blue > at.blue { frames.size } else { blue_since }
    at = next
    frames.push(at)
  }

  frames
}

// The arm got to its latest pose at this tick.
spec fn is_there_since(frames: [Progress], side: Side, since: Int) -> Bool {
  pose = frames[frames.size - 1].of(side)
  0 <= since < frames.size and every tick in 0..frames.size {
    if tick < since { frames[tick].of(side) < pose } else { frames[tick].of(side) == pose }
  }
}

// Each arm that isn't held takes a step, unless that would take it into a zone where the other is.
// A zone goes to whichever gets there first, and to Amber if they come to it together.
fn step(interlock: Interlock, at: Progress, is_amber_held: Bool, is_blue_held: Bool) -> Progress {
  spec waits = interlock.waits
  proved require 0 <= at.amber <= waits.amber.last_pose() and 0 <= at.blue <= waits.blue.last_pose()
  proved require can_reach(waits.zones, at.amber, at.blue)
  proved require not is_amber_held or waits.amber.can_stand(at.amber)
  proved require not is_blue_held or waits.blue.can_stand(at.blue)
  claim is_safe_tick(waits, at, result) and can_reach(waits.zones, result.amber, result.blue)
  claim result != at or is_amber_held or is_blue_held or waits.is_finished(at.amber, at.blue)

  zones = interlock.waits.zones
  var next = at
  if not is_amber_held
      and at.amber < interlock.waits.amber.last_pose()
      and is_free(zones, at.amber + 1, at.blue) {
    next.amber += 1
  }

  if not is_blue_held
      and at.blue < interlock.waits.blue.last_pose()
      and is_free(zones, at.amber, at.blue + 1)
      and is_free(zones, next.amber, at.blue + 1) {
    next.blue += 1
  }

  next
}
