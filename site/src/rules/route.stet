// An arm's program as the waits see it: a row of poses, numbered from 0, with a step of one tick
// between each two. All that's left of a step is whether the gun is welding during it.
//
// For an arm that stops only at keyframes, `places` says of each pose whether it's a place: where
// the cycle begins, or a move or a spot weld ends. For any other arm, every pose is one.
pub data Route { welds: List<Bool>, places: List<Bool> = [] }

pub fn Route.last_pose(self) -> Int { @welds.size }

// Whether an arm that stopped at this pose would break off a weld. Welds that follow each other
// with no move between them count as one, since the gun never goes out.
pub fn Route.is_mid_weld(self, pose: Int) -> Bool {
  0 < pose < @welds.size and @welds[pose - 1] and @welds[pose]
}

pub fn Route.is_between_places(self, pose: Int) -> Bool {
  0 < pose < min(@welds.size, @places.size) and not @places[pose]
}

pub fn Route.can_stand(self, pose: Int) -> Bool {
  not @is_mid_weld(pose) and not @is_between_places(pose)
}

// The same route, for an arm that needn't stop at a keyframe.
pub fn Route.stopping_anywhere(self) -> Route { Route { welds: @welds } }

// The latest pose, up to this one, at which the arm can stand still.
pub fn Route.last_stop(self, pose: Int) -> Int {
  proved require pose >= 0
  claim 0 <= result <= pose and @can_stand(result)
  claim every later in result + 1..=pose { not @can_stand(later) }

  var stop = pose
  while not @can_stand(stop) { stop -= 1 }
  stop
}

// The first place from this pose on, which may be in the middle of a weld.
pub fn Route.next_place(self, pose: Int) -> Int {
  claim pose <= result <= max(pose, @last_pose()) and not @is_between_places(result)
  claim every earlier in pose..result { @is_between_places(earlier) }

  var place = pose
  while @is_between_places(place) { place += 1 }
  place
}

test "an arm can stop just before a weld and just after it, but not during it" {
  route = Route { welds: [false, true, true, true, false] }
  expect [0, 1, 2, 3, 4, 5].map(pose => route.last_stop(pose)) == [0, 1, 1, 1, 4, 5]
}

test "an arm that stops only at keyframes passes a place that's between two welds" {
  route = Route {
    welds: [false, false, true, true, false, false],
    places: [true, false, true, true, true, false, true],
  }

  expect [0, 1, 2, 3, 4, 5, 6].map(pose => route.last_stop(pose)) == [0, 0, 2, 2, 4, 4, 6]
  expect [0, 1, 2, 3, 4, 5, 6].map(pose => route.next_place(pose)) == [0, 2, 2, 3, 4, 6, 6]
}
