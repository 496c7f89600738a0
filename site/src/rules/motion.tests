import ./arm { Spot }
import ./as_written { shape_as_written }
import ./geometry { Point }
import ./helpers { Sketch, Tour }

const sill = Program {
  elbow: :left,
  keyframes: [
    Keyframe { spot: Spot { x: -1000, y: -500 }, travel: 3, spot_weld: 2 },
    Keyframe { spot: Spot { x: 1000, y: -500 }, travel: 4, is_seam: true },
    Keyframe { spot: Spot { x: 0, y: -1000 }, travel: 3 },
  ],
}

fn is_gun_at(motion: Motion, pose: Int, x: F64, y: F64) -> Bool {
  motion.samples[pose].shape.gun.distance_to(Point { x, y }) < 0.001
}

// Has a "w" for each step that welds.
fn steps(motion: Motion) -> Text {
  motion.route.welds.map(is_on => if is_on { "w" } else { "." }).join("")
}

test "the gun leaves home, welds a spot and a straight seam, and goes back" {
  motion = Motion(:amber, sill)
  expect steps(motion) == "...wwwwww..."
  expect (sill.arrival(0), sill.arrival(1), sill.duration()) == (3, 9, 12)
  expect is_gun_at(motion, 0, 0.0, -1000.0)
  expect is_gun_at(motion, 3, -1000.0, -500.0) and is_gun_at(motion, 5, -1000.0, -500.0)
  expect is_gun_at(motion, 6, -500.0, -500.0) and is_gun_at(motion, 8, 500.0, -500.0)
  expect is_gun_at(motion, 12, 0.0, -1000.0)
}

test "a seam can start from home or lead back to it, and home can have a spot weld" {
  var program = copy sill
  program.keyframes[0].is_seam = true
  program.keyframes[1].is_seam = false
  program.keyframes[2].spot_weld = 2
  expect steps(Motion(:amber, program)) == "wwwww.......ww"
  program.keyframes[2].is_seam = true
  expect steps(Motion(:amber, program)) == "wwwww....wwwww"
}

test "the samples are on the motion that the keyframes describe, and weld where they say" (
  side: Side,
  sketch: Sketch,
) {
  program = sketch.program(side)
  motion = Motion(side, program)
  marks = program.keyframes.map(
    it => (if it.is_seam { "w" } else { "." }).repeat(it.travel) + "w".repeat(it.spot_weld)
  )

  expect steps(motion) == marks.join("")
  for tick, sampled in motion.samples {
    shape = shape_as_written(side, program, F64(tick))
    expect sampled.shape.base == shape.base
    expect sampled.shape.elbow.distance_to(shape.elbow) < 0.001
    expect sampled.shape.gun.distance_to(shape.gun) < 0.001
  }
}

// On its way through a step, each joint's distances from its two sampled places add up to no more
// than the two sweeps. That then holds for every point of the straight links between the joints, so
// each point is within one sample's sweep or the other's.
fn is_within_sweeps(side: Side, program: Program) -> Bool {
  samples = Motion(side, program).samples
  for tick in 1..samples.size {
    (from, to) = (samples[tick - 1], samples[tick])
    for eighths in 1..8 {
      shape = shape_as_written(side, program, F64(tick - 1) + F64(eighths) / 8.0)
      detour = max(
        shape.elbow.distance_to(from.shape.elbow) + shape.elbow.distance_to(to.shape.elbow),
        shape.gun.distance_to(from.shape.gun) + shape.gun.distance_to(to.shape.gun),
      )

      if not (detour <= from.sweep + to.sweep + 0.001) { return false }
    }
  }

  true
}

test "the sweeps cover the straight seams and eased moves themselves" (side: Side, sketch: Sketch) {
  expect is_within_sweeps(side, sketch.program(side))
}

// A seam's joints turn most unevenly when it's quick, and passes the base or ends at full stretch.
test "the sweeps cover the quickest seams and moves between the edges of an arm's reach" {
  side = Side.amber
  edges = [-2300.0, -1100.0, 0.0, 700.0, 2300.0].flat_map(
    x => [-1050.0, 0.0, 2000.0].map(y => side.spot_near(Point { x, y }))
  )

  for home in edges {
    for spot in edges {
      for travel in 3..=6 {
        keyframes: List<Keyframe> = [
          Keyframe { spot, travel, is_seam: true },
          Keyframe { spot: home, travel },
        ]
        expect is_within_sweeps(side, Program { elbow: :left, keyframes })
      }
    }
  }
}

// The gun stays one link from the base, so the arm swings without bending. It turns both links by
// 60°, and an eased move of three steps makes 7, 13 and 7 twenty-sevenths of that.
test "a sweep is half of the longer step beside it, and an arm that stands still has none" {
  keyframes: List<Keyframe> = [
    Keyframe { spot: Spot { x: 600, y: -661 }, travel: 3, spot_weld: 2 },
    Keyframe { spot: Spot { x: -600, y: -661 }, travel: 3 },
  ]

  sweeps = Motion(:amber, Program { elbow: :left, keyframes }).samples.map(it => it.sweep.round())
  expect sweeps == [326.0, 605.0, 605.0, 326.0, 0.0, 326.0, 605.0, 605.0, 326.0]
}

test "between samples, the arm that's drawn stays within the sweep of the nearer one" (
  side: Side,
  tour: Tour,
) {
  motion = Motion(side, tour.program(side))
  for eighths in 0..=8 * motion.route.last_pose() {
    shape = side.shape(motion.pose_at(F64(eighths) / 8.0))
    nearer = motion.samples[(eighths + 4) / 8]
    expect shape.gun.distance_to(nearer.shape.gun) <= nearer.sweep + 0.001
    expect shape.elbow.distance_to(nearer.shape.elbow) <= nearer.sweep + 0.001
  }
}

test "an arm's places are the start, and where each move, seam and spot weld ends" {
  keyframe = Keyframe { spot: Spot { x: 0, y: -500 }, travel: 3 }
  program = Program {
    elbow: :right,
    keyframes: [
      keyframe,
      Keyframe { ..keyframe, is_seam: true, spot_weld: 2 },
      Keyframe { ..keyframe, spot_weld: 1 },
    ],
  }

  ticks = List.filled_by(13, tick => tick)
  expect ticks.filter_map(tick => (tick, try program.place(tick)))
    == [(0, :at(2)), (3, :at(0)), (6, :at(1)), (8, :after(1)), (11, :at(2)), (12, :after(2))]

  route = Motion(:amber, program, stops_only_at_keyframes: true).route
  expect ticks.filter(tick => route.can_stand(tick)) == [0, 3, 8, 11, 12]
}
