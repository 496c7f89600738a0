import ./arm { Spot }
import ./geometry { Point }
import ./helpers { Tour }

const sill = Program {
  elbow: :left,
  keyframes: [
    Keyframe { spot: Spot { x: -1000, y: -500 }, travel: 3, spot_weld: 2 },
    Keyframe { spot: Spot { x: 1000, y: -500 }, travel: 4, is_seam: true },
    Keyframe { spot: Spot { x: 0, y: -1000 }, travel: 3 },
  ],
}

fn is_gun_at(motion: Motion, pose: Int, x: F64, y: F64) -> Bool {
  motion.samples[pose].shape.gun.distance_to(Point { x, y }) < 0.001
}

// Has a "w" for each step that welds.
fn steps(motion: Motion) -> Text {
  motion.route.welds.map(is_on => if is_on { "w" } else { "." }).join("")
}

test "the gun leaves home, welds a spot and a straight seam, and goes back" {
  motion = Motion(:amber, sill)
  expect steps(motion) == "...wwwwww..."
  expect (sill.arrival(0), sill.arrival(1), sill.duration()) == (3, 9, 12)
  expect is_gun_at(motion, 0, 0.0, -1000.0)
  expect is_gun_at(motion, 3, -1000.0, -500.0) and is_gun_at(motion, 5, -1000.0, -500.0)
  expect is_gun_at(motion, 6, -500.0, -500.0) and is_gun_at(motion, 8, 500.0, -500.0)
  expect is_gun_at(motion, 12, 0.0, -1000.0)
}

test "a seam can start from home or lead back to it, and home can have a spot weld" {
  var program = copy sill
  program.keyframes[0].is_seam = true
  program.keyframes[1].is_seam = false
  program.keyframes[2].spot_weld = 2
  expect steps(Motion(:amber, program)) == "wwwww.......ww"
  program.keyframes[2].is_seam = true
  expect steps(Motion(:amber, program)) == "wwwww....wwwww"
}

test "between samples, an arm stays within the sweep of the nearer one" (side: Side, tour: Tour) {
  motion = Motion(side, tour.program(side))
  for eighths in 0..=8 * motion.route.last_pose() {
    shape = side.shape(motion.pose_at(F64(eighths) / 8.0))
    nearer = motion.samples[(eighths + 4) / 8]
    expect shape.gun.distance_to(nearer.shape.gun) <= nearer.sweep + 0.001
    expect shape.elbow.distance_to(nearer.shape.elbow) <= nearer.sweep + 0.001
  }
}
