// An arm's program as the waits see it: a row of poses, numbered from 0, with a step of one tick
// between each two. All that's left of a step is whether the gun is welding during it.
pub data Route { welds: List<Bool> }

pub fn Route.last_pose(self) -> Int { @welds.size }

// Whether an arm that stopped at this pose would break off a weld. Welds that follow each other
// with no move between them count as one, since the gun never goes out.
pub fn Route.is_mid_weld(self, pose: Int) -> Bool {
  0 < pose < @welds.size and @welds[pose - 1] and @welds[pose]
}

// The latest pose, up to this one, at which the arm can stand still.
pub fn Route.last_stop(self, pose: Int) -> Int {
  proved require pose >= 0
  claim 0 <= result <= pose and not @is_mid_weld(result)
  claim every later in result + 1..=pose { @is_mid_weld(later) }

  var stop = pose
  while @is_mid_weld(stop) { stop -= 1 }
  stop
}

test "an arm can stop just before a weld and just after it, but not during it" {
  route = Route { welds: [false, true, true, true, false] }
  expect [0, 1, 2, 3, 4, 5].map(pose => route.last_stop(pose)) == [0, 1, 1, 1, 4, 5]
}
