// Goes all the way from two programs to a verdict, and ties the zones back to the arms themselves.
import ./arm { Side }
import ./clashes { Clashes, Progress, are_too_close, compare }
import ./delay { Delay, time_lost }
import ./growth { are_numbered, grow, is_grown_from, number }
import ./motion { Motion, has_places, is_at }
import ./plan { Cell }
import ./program { Program }
import ./run { is_fair_step, is_prompt_tick, is_safe_tick, run }
import ./turns { Choices, follow_choices, keeps_turns, turns_are_kept, with_choices }
import ./waits { Verdict, Waits, can_reach, check }
import ./zones { Zone, find_zones, is_free, is_needed }

pub type Review {
  pub readonly amber: Motion,
  pub readonly blue: Motion,
  pub readonly clearance: F64,
  pub readonly stops_only_at_keyframes: Bool,
  pub readonly clashes: Clashes,
  pub readonly goes_first: Choices,
  // The zones as they'd be if either arm could go first in each.
  pub readonly unchosen: List<Zone>,
  pub readonly waits: Waits,
  verdict: Verdict,
}
  claim @amber.side == :amber and @blue.side == :blue
  claim @waits.amber == @amber.route and @waits.blue == @blue.route
  claim has_places(@amber.route, @amber.program, @stops_only_at_keyframes)
  claim has_places(@blue.route, @blue.program, @stops_only_at_keyframes)
  claim follow_choices(@waits.zones, @unchosen, @goes_first)
  claim if @verdict is :accepted(interlock) { interlock.waits == @waits }

  claim every i in 0..@amber.samples.size {
    every j in 0..@blue.samples.size {
      @clashes.has(i, j) == are_too_close(@amber.samples[i], @blue.samples[j], @clearance)
    }
  }

  // Any two poses that are too close are in the same zone.
  claim every i in 0..@amber.samples.size {
    every j in 0..@blue.samples.size {
      if is_free(@waits.zones, i, j) {
        not are_too_close(@amber.samples[i], @blue.samples[j], @clearance)
      }
    }
  }

pub fn Review.new(cell: Cell) -> Review {
  claim terminates
  claim result.amber.program == cell.amber and result.blue.program == cell.blue
  claim identical(result.clearance, F64(cell.clearance))
  claim result.stops_only_at_keyframes == cell.stops_only_at_keyframes
  claim result.goes_first == cell.goes_first
  claim (result.jam() is none) == (is_free(result.waits.zones, 0, 0) and not result.waits.can_jam())
  claim if result.jam() is some(jam) and is_free(result.waits.zones, 0, 0) {
    can_reach(result.waits.zones, jam.amber, jam.blue)
      and result.waits.is_jammed(jam.amber, jam.blue)
  }

  claim is_free(result.waits.zones, 0, 0) or result.jam() == Progress { amber: 0, blue: 0 }

  // But for its choices, a plan isn't made to wait, or rejected, for zones that are bigger than its
  // clashes call for.
  claim cell.joins_tangled_zones or cell.stops_only_at_keyframes or every zone in result.unchosen {
    every side: Side {
      is_needed(zone, side, result.waits.route(side), result.clashes)
    }
  }

  // With the switch off, the zones are just the ones that were found. With it on, each is one of
  // those, grown no further than to its places.
  spec found = find_zones(result.clashes, result.amber.route, result.blue.route)
  claim cell.joins_tangled_zones
    or if cell.stops_only_at_keyframes {
      every zone in result.unchosen {
        is_grown_from(zone, found, result.amber.route, result.blue.route)
      }
    } else {
      result.unchosen == found
    }

  claim if cell.stops_only_at_keyframes { are_numbered(result.unchosen) }

  claim result.waits.zones.is_empty() or any i in 0..result.amber.samples.size {
    any j in 0..result.blue.samples.size { result.clashes.has(i, j) }
  }

  stops_only_at_keyframes = cell.stops_only_at_keyframes
  amber = Motion(:amber, cell.amber, stops_only_at_keyframes)
  blue = Motion(:blue, cell.blue, stops_only_at_keyframes)
  clearance = F64(cell.clearance)
  clashes = compare(amber.samples, blue.samples, clearance)
  zones = find_zones(clashes, amber.route, blue.route)
  var waits = Waits { amber: amber.route, blue: blue.route, zones }
  if stops_only_at_keyframes {
    // They're numbered before joining too, so that the two that a rejection names are joined.
    waits.zones = grow(waits.zones, amber.route, blue.route)
    number(edit waits.zones)
  }

  if cell.joins_tangled_zones { waits.join_tangled_zones() }
  if stops_only_at_keyframes { number(edit waits.zones) }

  // The choices come last, so that they never add, drop or renumber a zone.
  (goes_first, unchosen) = (cell.goes_first, waits.zones)
  waits.zones = with_choices(unchosen, goes_first)
  Review {
    amber,
    blue,
    clearance,
    stops_only_at_keyframes,
    clashes,
    goes_first,
    unchosen,
    waits,
    verdict: check(waits),
  }
}

// A choice never adds, drops or renumbers a zone, and with no choices the zones are left as they
// are.
pub proof fn choices_keep_the_zones(cell: Cell, other: Cell) {
  require other.goes_first.is_empty()
    and identical(cell, Cell { ..other, goes_first: cell.goes_first })
  claim if Review(cell) returns chosen and Review(other) returns plain {
    chosen.unchosen == plain.waits.zones
  }
}

pub fn Review.motion(self, side: Side) -> read Motion {
  if side == :amber { @amber } else { @blue }
}

// Where the arms could be stuck, if the plan is rejected.
pub fn Review.jam(self) -> Progress? {
  if @verdict is :rejected(jam) { jam } else { none }
}

spec fn Review.are_home(self, at: Progress) -> Bool {
  is_at(@amber.samples[at.amber].pose, :amber, @amber.program, @amber.program.home())
    and is_at(@blue.samples[at.blue].pose, :blue, @blue.program, @blue.program.home())
}

// This is in terms of keyframes, and knows nothing of routes. Once an arm has begun a keyframe's
// seam or spot weld, it takes a step at every tick until it's done with that keyframe.
spec fn never_stops_in_a_weld(frames: [Progress], side: Side, program: Program) -> Bool {
  every index, keyframe in program.keyframes {
    start = if keyframe.is_seam { program.departure(index) } else { program.arrival(index) }
    every tick in 1..frames.size {
      pose = frames[tick - 1].of(side)
      if start < pose < program.departure(index + 1) { frames[tick].of(side) == pose + 1 }
    }
  }
}

// This knows nothing of routes either. An arm that doesn't take a step is at the start of its
// program or the end of a move or a spot weld, and its gun is on a keyframe.
spec fn stands_only_at_keyframes(frames: [Progress], motion: Motion) -> Bool {
  every tick in 1..frames.size {
    pose = frames[tick - 1].of(motion.side)
    if frames[tick].of(motion.side) == pose {
      motion.program.has_place(pose) and any index in 0..motion.program.keyframes.size {
        is_at(motion.samples[pose].pose, motion.side, motion.program, index)
      }
    }
  }
}

// Where the arms are at each tick of a cycle with these delays. A rejected plan doesn't run.
pub fn Review.frames(self, delays: [Delay]) -> List<Progress>? {
  claim terminates
  claim (result is none) == (@jam() is not none)
  claim if result is some(frames) {
    every tick in 1..frames.size { is_safe_tick(@waits, frames[tick - 1], frames[tick]) }
  }

  // Each delay is served in its own place, and an arm stands still for nothing else but a zone.
  claim if result is some(frames) {
    every tick in 1..frames.size { is_prompt_tick(frames, tick, @waits, delays) }
  }

  // No delay goes missing, wherever it's put. The cycle has time for each program and all its
  // delays.
  claim if result is some(frames) {
    every side: Side {
      frames.size - 1 >= @motion(side).program.duration() + time_lost(delays, side)
    }
  }

  // Each arm goes through the whole of its program, from its home to its home.
  claim if result is some(frames) {
    frames.size >= 1
      and frames[0] == Progress { amber: 0, blue: 0 }
      and @waits.is_finished(frames[frames.size - 1].amber, frames[frames.size - 1].blue)
  }

  claim if result is some(frames) { @are_home(frames[0]) and @are_home(frames[frames.size - 1]) }

  // Every weld that the engineer marked is made in one go.
  claim if result is some(frames) {
    every side: Side { never_stops_in_a_weld(frames, side, @motion(side).program) }
  }

  claim if result is some(frames) and @stops_only_at_keyframes {
    stands_only_at_keyframes(frames, @amber) and stands_only_at_keyframes(frames, @blue)
  }

  // A chosen arm is through its zone before the other sets out into it, whichever of them finishes
  // its step first.
  claim if result is some(frames) {
    every tick in 1..frames.size {
      keeps_turns(@unchosen, @goes_first, frames[tick - 1].amber, frames[tick].blue)
        and keeps_turns(@unchosen, @goes_first, frames[tick].amber, frames[tick - 1].blue)
    }
  }

  // This is the harm that it's all for, stated with no mention of zones.
  claim if result is some(frames) {
    every at in frames {
      not are_too_close(@amber.samples[at.amber], @blue.samples[at.blue], @clearance)
    }
  }

  // The same again, with no mention of sweeps either.
  claim if result is some(frames) {
    every at in frames {
      @amber.samples[at.amber].shape.gap_to(@blue.samples[at.blue].shape) > @clearance
    }
  }

  :accepted(interlock) = @verdict else return none
  frames = run(interlock, delays)
  prove every tick in 1..frames.size {
    keeps_turns(@unchosen, @goes_first, frames[tick - 1].amber, frames[tick].blue)
      and keeps_turns(@unchosen, @goes_first, frames[tick].amber, frames[tick - 1].blue)
  } by {
    turns_are_kept(@waits.zones, @unchosen, @goes_first, frames[tick - 1].amber, frames[tick].blue)
    turns_are_kept(@waits.zones, @unchosen, @goes_first, frames[tick].amber, frames[tick - 1].blue)
  }

  proof if @stops_only_at_keyframes {
    stops_are_keyframes(frames, @amber)
    stops_are_keyframes(frames, @blue)
  }

  frames
}

proof fn stops_are_keyframes(frames: [Progress], motion: Motion) {
  require has_places(motion.route, motion.program, true)
  require every tick in 1..frames.size {
    is_fair_step(motion.route, frames[tick - 1].of(motion.side), frames[tick].of(motion.side))
  }

  claim stands_only_at_keyframes(frames, motion)

  prove motion.program.has_place(motion.program.departure(motion.program.home() + 1))
  prove every pose in 0..=motion.route.last_pose() {
    if motion.program.has_place(pose) {
      any index in 0..motion.program.keyframes.size {
        is_at(motion.samples[pose].pose, motion.side, motion.program, index)
      }
    }
  }
}
