import ./arm { Spot }
import ./as_written { shape_as_written }
import ./delay { DelayLength }
import ./examples { Example }
import ./film { Film, without_waits }
import ./helpers { Pick, Sketch, Tour, choices_of }
import ./plan { Clearance, widest_clearance }
import ./program { Keyframe }

type Early = Int where 0 <= it <= 60
type AnyTime = Int where 0 <= it <= 610
type Short = Int where 1 <= it <= 25

test "only the standoff is rejected, until its zones are joined" {
  for example in Example.all {
    expect (Review(example.plan().cell).jam() is not none) == (example == :standoff)
  }

  joined = Review(Cell { ..Example.standoff.plan().cell, joins_tangled_zones: true })
  expect joined.jam() is none and joined.waits.zones.size == 1
}

// Both arms stand still, so they have no sweep, with their guns facing each other.
test "a gap is accepted just when it's wider than the clearance, whatever that's set to" {
  for clearance in 0..=widest_clearance {
    for spare in [-1, 1] {
      review =
        Review(Cell { amber: parked_at(-100), blue: parked_at(100 + clearance + spare), clearance })

      expect (review.jam() is none) == (spare > 0)
    }
  }
}

fn parked_at(y: Int) -> Program {
  Program { elbow: :right, keyframes: [Keyframe { spot: Spot { x: 0, y }, travel: 3 }] }
}

// These measure the arms themselves, between samples as well, and know nothing of zones.
test "whatever the delays, the arms keep their clearance and finish each weld in one go" (
  one: Tour,
  other: Tour,
  clearance: Clearance,
  late: List<(Side, Early, Short)>,
) {
  (amber, blue) = (one.program(:amber), other.program(:blue))
  delays = late.map(((side, at, length)) => Delay { id: 0, side, at, length })
  cell = Cell { amber, blue, clearance, joins_tangled_zones: true }
  expect_a_safe_cycle(cell, delays)
  expect_a_safe_cycle(Cell { ..cell, stops_only_at_keyframes: true }, delays)
}

test "so do any programs that the page allows, with any clearance and any delays" (
  one: Sketch,
  other: Sketch,
  clearance: Clearance,
  joins_tangled_zones: Bool,
  late: List<(Side, AnyTime, DelayLength)>,
) {
  (amber, blue) = (one.program(:amber), other.program(:blue))
  delays = late.map(((side, at, length)) => Delay { id: 0, side, at, length })
  cell = Cell { amber, blue, clearance, joins_tangled_zones }
  expect_a_safe_cycle(cell, delays)
  expect_a_safe_cycle(Cell { ..cell, stops_only_at_keyframes: true }, delays)
}

test "so they do whoever is chosen to go first" (
  one: Tour,
  other: Tour,
  stops_only_at_keyframes: Bool,
  picks: [Pick; 2],
  late: List<(Side, Early, Short)>,
) {
  (amber, blue) = (one.program(:amber), other.program(:blue))
  delays = late.map(((side, at, length)) => Delay { id: 0, side, at, length })
  cell = Cell { amber, blue, stops_only_at_keyframes, goes_first: choices_of(picks) }
  expect_a_safe_cycle(cell, delays)
}

fn expect_a_safe_cycle(cell: Cell, delays: [Delay]) {
  review = Review(cell)
  frames = review.frames(delays) else return
  film = Film { frames }
  for tick in 1..frames.size {
    for quarter in 0..=4 {
      written = Side.all.map(side => {
        (from, to) = (frames[tick - 1].of(side), frames[tick].of(side))
        shape_as_written(side, cell.program(side), F64(from) + F64((to - from) * quarter) / 4.0)
      })

      drawn =
        Side.all.map(side => film.shape_at(review.motion(side), F64(tick - 1) + F64(quarter) / 4.0))
      expect written[0].gap_to(written[1]) >= F64(cell.clearance)
      expect drawn[0].gap_to(drawn[1]) >= F64(cell.clearance)
    }
  }

  for side in Side.all {
    program = cell.program(side)
    for index, keyframe in program.keyframes {
      start = if keyframe.is_seam { program.departure(index) } else { program.arrival(index) }
      end = program.departure(index + 1)
      expect frames.count(at => start < at.of(side) < end) == max(end - start - 1, 0)
    }
  }
}

test "with the switch on, a gun only stands still on a keyframe, with the waits or without" (
  one: Tour,
  other: Tour,
  late: List<(Side, Early, Short)>,
) {
  (amber, blue) = (one.program(:amber), other.program(:blue))
  cell = Cell { amber, blue, joins_tangled_zones: true, stops_only_at_keyframes: true }
  delays = late.map(((side, at, length)) => Delay { id: 0, side, at, length })
  review = Review(cell)
  for frames in [review.frames(delays) else [], without_waits(review, delays).frames] {
    for tick in 1..frames.size {
      for side in Side.all {
        if frames[tick].of(side) != frames[tick - 1].of(side) { continue }
        gun = shape_as_written(side, cell.program(side), F64(frames[tick].of(side))).gun
        expect cell.program(side).keyframes.any(it => it.spot.point().distance_to(gun) < 0.001)
      }
    }
  }
}
