import ./arm { Shape }
import ./as_written { shape_as_written }
import ./helpers { Sketch, Tour }
import ./motion { Motion }
import ./plan { Clearance }
import ./program { Program }

test "poses that don't clash keep the clearance between their samples too" (
  one: Tour,
  other: Tour,
  clearance: Clearance,
) {
  (amber, blue) = (Motion(:amber, one.program(:amber)), Motion(:blue, other.program(:blue)))
  clashes = compare(amber.samples, blue.samples, F64(clearance))
  for i in 0..amber.route.last_pose() {
    early = Side.amber.shape(amber.pose_at(F64(i) + 0.5))
    for j in 1..=blue.route.last_pose() {
      late = Side.blue.shape(blue.pose_at(F64(j) - 0.5))
      if early.gap_to(late) < F64(clearance) {
        expect clashes.has(i, j) and clashes.has(i + 1, j - 1)
      }
    }
  }
}

type Sixteenths = Int where 0 <= it <= 16

// Two steps are only taken together if none of the four pairs of their ends clashes. This tries
// every step against every step, since a delay could bring any two together.
test "steps whose ends don't clash keep the clearance on the seams and moves themselves" (
  one: Sketch,
  other: Sketch,
  clearance: Clearance,
  amber_part: Sixteenths,
  blue_part: Sixteenths,
) {
  (amber, blue) = (one.program(:amber), other.program(:blue))
  clashes = compare(Motion(:amber, amber).samples, Motion(:blue, blue).samples, F64(clearance))
  blue_shapes = part_way(:blue, blue, blue_part)
  for i, amber_shape in part_way(:amber, amber, amber_part) {
    for j, blue_shape in blue_shapes {
      if amber_shape.gap_to(blue_shape) < F64(clearance) {
        expect clashes.has(i, j)
          or clashes.has(i + 1, j)
          or clashes.has(i, j + 1)
          or clashes.has(i + 1, j + 1)
      }
    }
  }
}

// Where the arm is when it has made this much of each of its steps.
fn part_way(side: Side, program: Program, part: Sixteenths) -> List<Shape> {
  List.filled_by(
    program.duration(),
    step => shape_as_written(side, program, F64(step) + F64(part) / 16.0),
  )
}
