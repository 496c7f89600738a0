import ./arm { Spot }
import ./examples { Example }
import ./helpers { Tour }
import ./plan { widest_clearance }
import ./program { Keyframe }

type Early = Int where 0 <= it <= 60
type Short = Int where 1 <= it <= 25

test "only the standoff is rejected, until its zones are joined" {
  for example in Example.all {
    expect (Review(example.plan().cell).jam() is not none) == (example == :standoff)
  }

  joined = Review(Cell { ..Example.standoff.plan().cell, joins_tangled_zones: true })
  expect joined.jam() is none and joined.waits.zones.size == 1
}

// Both arms stand still, so they have no sweep, with their guns facing each other.
test "a gap is accepted just when it's wider than the clearance, whatever that's set to" {
  for clearance in 0..=widest_clearance {
    for spare in [-1, 1] {
      review =
        Review(Cell { amber: parked_at(-100), blue: parked_at(100 + clearance + spare), clearance })

      expect (review.jam() is none) == (spare > 0)
    }
  }
}

fn parked_at(y: Int) -> Program {
  Program { elbow: :right, keyframes: [Keyframe { spot: Spot { x: 0, y }, travel: 3 }] }
}

// This measures the arms themselves, between samples as well, and knows nothing of zones.
test "whatever the delays, the arms keep their clearance and finish each weld in one go" (
  one: Tour,
  other: Tour,
  late: List<(Side, Early, Short)>,
) {
  cell = Cell { amber: one.program(:amber), blue: other.program(:blue), joins_tangled_zones: true }
  review = Review(cell)
  delays = late.map(((side, at, length)) => Delay { id: 0, side, at, length })
  frames = review.frames(delays) else return
  for tick in 1..frames.size {
    for quarter in 0..=4 {
      shapes = Side.all.map(side => {
        (from, to) = (frames[tick - 1].of(side), frames[tick].of(side))
        side.shape(review.motion(side).pose_at(F64(from) + F64((to - from) * quarter) / 4.0))
      })

      expect shapes[0].gap_to(shapes[1]) >= 100.0
    }
  }

  for side in Side.all {
    program = cell.program(side)
    for index, keyframe in program.keyframes {
      start = if keyframe.is_seam { program.departure(index) } else { program.arrival(index) }
      end = program.departure(index + 1)
      expect frames.count(at => start < at.of(side) < end) == max(end - start - 1, 0)
    }
  }
}
