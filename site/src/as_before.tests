// Pins what plans came to before "Stop only at keyframes" and "Goes first", which they still must
// if they don't use them.
import codec
import random
import sha256 { sha256 }
import ./busy_plans { switched_on }
import ./robot_text { file_for }
import ./rules/arm { Side }
import ./rules/costs { costs_of, handover }
import ./rules/delay { Delay }
import ./rules/film { with_waits }
import ./rules/geometry { Point }
import ./rules/plan { Cell, Plan }
import ./rules/program { Keyframe, Program }
import ./rules/review { Review }
import ./words { reserved }

// Any mix of moves, seams and spot welds over the car, with a few delays.
pub fn mixed_plan(seed: Int) -> Plan {
  var rng = random.new(seed)
  programs = Side.all.map(side => {
    count = rng.between(2, 6)
    keyframes = List.filled_by(count, index => {
      ahead = if index == count - 1 { rng.below(500) } else { rng.below(1400) }
      at = Point { x: F64(rng.between(-1500, 1500)), y: F64((ahead - 1050) * side.facing) }
      Keyframe {
        spot: side.spot_near(at),
        travel: rng.between(6, 20),
        is_seam: rng.chance(0.3),
        spot_weld: if rng.chance(0.4) { rng.between(1, 8) } else { 0 },
      }
    })

    Program { elbow: if rng.chance(0.7) { :right } else { :left }, keyframes }
  })

  delays = List.filled_by(rng.below(4), id => Delay {
    id,
    side: Side.all[rng.below(2)],
    at: rng.below(90),
    length: rng.between(1, 40),
  })

  cell = Cell {
    amber: programs[0],
    blue: programs[1],
    clearance: rng.below(200),
    joins_tangled_zones: rng.chance(0.5),
  }

  Plan { cell, delays }
}

// The table's cells, and then either the stuck poses or the figures.
fn summary(plan: Plan) -> Text {
  review = Review(plan.cell)
  var parts = List.filled_by(
    review.waits.zones.size,
    zone => Side.all.map(side => reserved(review.waits, side, zone)).join(" / "),
  )

  if review.jam() is some(jam) { parts.push("stuck at {jam.amber} {jam.blue}") }
  if costs_of(review, plan.delays) is some(costs)
      and with_waits(review, plan.delays) is some(film) {
    parts.push("{costs.programs} {costs.waits} {costs.delays}")
    for turn in review.waits.zones.map(zone => handover(film, zone)) {
      parts.push("{turn.first.label} {turn.spare}")
    }
  }

  parts.join("; ")
}

test "300 plans have the zones, verdicts and figures that they've always had" {
  set_time_limit(120s)
  all = List.filled_by(300, seed => summary(mixed_plan(seed)))
  expect all.count(it => it.contains("stuck")) == 102
  expect codec.hex(sha256(all.join("\n")))
    == "fe4f1d6acaee870429f597d3571017a5a2b1a040e5596e94b635cd16e5cfd413"
}

test "so they do with the switch on, and have the same programs" {
  set_time_limit(120s)
  plans = List.filled_by(300, seed => switched_on(mixed_plan(seed)))
  all = plans.map(plan => summary(plan) + file_for(plan.cell))
  expect (all.count(it => it.contains("START")), codec.hex(sha256(all.join("\n"))))
    == (199, "2f320fd3efd141328ac04fc3c1440e8da5dffcbc2170d8a088e83a51021049ac")
}
