// Turns a program's keyframes into a pose for every tick.
import ./arm { Pose, Shape, Side }
import ./program { Keyframe, Program }
import ./route { Route }

// `sweep` is half as far as the arm can travel in the step before a sample or the one after it. So
// during a step, each part of the arm is within the sweep of one end or the other. That needn't be
// the end that's nearer in time, since an arm's speed changes.
pub type Sample { pub readonly pose: Pose, pub readonly shape: Shape, pub readonly sweep: F64 }
  claim not (@sweep < 0.0)

pub type Motion {
  pub readonly side: Side,
  pub readonly program: Program,
  pub readonly route: Route,
  pub readonly samples: List<Sample>,
}
  claim @samples.size == @route.last_pose() + 1
  claim @route.last_pose() == @program.duration()
  claim every index in 0..@program.keyframes.size { welds_as_marked(@route.welds, @program, index) }
  claim every sample in @samples { identical(sample.shape, @side.shape(sample.pose)) }

  // The arm starts and ends at home, and is at each keyframe from when it arrives until it sets
  // out.
  claim is_at(@samples[0].pose, @side, @program, @program.home())
  claim is_at(@samples[@route.last_pose()].pose, @side, @program, @program.home())
  claim every index in 0..@program.keyframes.size {
    every at in @program.arrival(index)..=@program.departure(index + 1) {
      is_at(@samples[at].pose, @side, @program, index)
    }
  }

pub spec fn is_at(pose: Pose, side: Side, program: Program, index: Int) -> Bool {
  identical(pose, side.pose_at(program.keyframes[index].spot.point(), program.elbow))
}

spec fn stays_at(poses: [Pose], side: Side, program: Program, index: Int) -> Bool {
  program.departure(index + 1) < poses.size
    and every at in program.arrival(index)..=program.departure(index + 1) {
      is_at(poses[at], side, program, index)
    }
}

// The gun is on all the way to a keyframe just if it's a seam, and then for all of any spot weld.
pub spec fn welds_as_marked(welds: [Bool], program: Program, index: Int) -> Bool {
  (start, end) = (program.departure(index), program.departure(index + 1))
  0 <= start and end <= welds.size and every step in start..end {
    welds[step] == (program.keyframes[index].is_seam or step >= program.arrival(index))
  }
}

pub spec fn has_places(route: Route, program: Program, stops_only_at_keyframes: Bool) -> Bool {
  every pose: Int {
    route.is_between_places(pose)
      == (stops_only_at_keyframes and 0 < pose < route.last_pose() and not program.has_place(pose))
  }
}

pub fn Motion.new(side: Side, program: Program, stops_only_at_keyframes: Bool = false) -> Motion {
  claim result.side == side and result.program == program
  claim has_places(result.route, program, stops_only_at_keyframes)

  var poses: List<Pose> = [side.pose_at(program.spot_before(0).point(), program.elbow)]
  var welds = List<Bool>()
  for index, keyframe in program.keyframes {
    invariant poses.size == program.departure(index) + 1
    invariant every done in 0..index { stays_at(poses, side, program, done) }
    invariant welds.size == program.departure(index)
    invariant every done in 0..index { welds_as_marked(welds, program, done) }

    for tick in 1..=keyframe.duration() {
      invariant poses.size == program.departure(index) + tick
      invariant every done in 0..index { stays_at(poses, side, program, done) }
      invariant welds.size == poses.size - 1
      invariant every done in 0..index { welds_as_marked(welds, program, done) }
      invariant every step in program.departure(index)..welds.size {
        welds[step] == (keyframe.is_seam or step >= program.arrival(index))
      }

      invariant every at in program.arrival(index)..poses.size {
        is_at(poses[at], side, program, index)
      }

      poses.push(pose_on_the_way(side, program, index, tick))
      welds.push(keyframe.is_seam or tick > keyframe.travel)
    }
  }

  samples = List.filled_by(poses.size, at => sample(side, poses, at))
  Motion { side, program, route: route_for(program, welds, stops_only_at_keyframes), samples }
}

fn route_for(program: Program, take welds: List<Bool>, stops_only_at_keyframes: Bool) -> Route {
  claim result.welds == old welds and has_places(result, program, stops_only_at_keyframes)

  count = if stops_only_at_keyframes { welds.size + 1 } else { 0 }
  Route { welds, places: List.filled_by(count, tick => program.place(tick) is not none) }
}

// The pose at any point in the program, which may be between two samples.
pub fn Motion.pose_at(self, position: F64) -> Pose {
  before = position.floor().to_int_clamped(0, @route.last_pose())
  after = min(before + 1, @route.last_pose())
  @samples[before].pose.toward(@samples[after].pose, position - F64(before))
}

// As on a real robot, a seam is a straight line at a steady speed, and any other move turns each
// joint smoothly from rest to rest.
fn pose_on_the_way(side: Side, program: Program, index: Int, tick: Int) -> Pose {
  claim if tick >= program.keyframes[index].travel { is_at(result, side, program, index) }

  keyframe = program.keyframes[index]
  (from, to) = (program.spot_before(index).point(), keyframe.spot.point())
  if tick >= keyframe.travel { return side.pose_at(to, program.elbow) }

  fraction = F64(tick) / F64(keyframe.travel)
  if keyframe.is_seam {
    return side.pose_at(from.toward(to, fraction), program.elbow)
  }

  eased = fraction * fraction * (3.0 - 2.0 * fraction)
  side.pose_at(from, program.elbow).toward(side.pose_at(to, program.elbow), eased)
}

fn sample(side: Side, poses: [Pose], at: Int) -> Sample {
  pose = poses[at]
  (before, after) = (poses[max(at - 1, 0)], poses[min(at + 1, poses.size - 1)])
  sweep = max(pose.travel_to(before), pose.travel_to(after)) / 2.0
  Sample { pose, shape: side.shape(pose), sweep }
}
