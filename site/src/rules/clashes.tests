import ./helpers { Tour }
import ./motion { Motion }

test "poses that don't clash keep the clearance between their samples too" (
  one: Tour,
  other: Tour,
) {
  (amber, blue) = (Motion(:amber, one.program(:amber)), Motion(:blue, other.program(:blue)))
  clashes = compare(amber.samples, blue.samples, 100.0)
  for i in 0..amber.route.last_pose() {
    early = Side.amber.shape(amber.pose_at(F64(i) + 0.5))
    for j in 1..=blue.route.last_pose() {
      late = Side.blue.shape(blue.pose_at(F64(j) - 0.5))
      if early.gap_to(late) < 100.0 { expect clashes.has(i, j) and clashes.has(i + 1, j - 1) }
    }
  }
}
