// Pins what plans came to before "Stop only at keyframes" and "Goes first", which they still must
// if they don't use them.
import codec
import sha256 { sha256 }
import ./plans { file_for, mixed_plan, switched_on }
import ./rules/arm { Side }
import ./rules/costs { costs_of, handover }
import ./rules/film { with_waits }
import ./rules/plan { Plan }
import ./rules/review { Review }
import ./words { reserved }

// The table's cells, and then either the stuck poses or the figures.
fn summary(plan: Plan) -> Text {
  review = Review(plan.cell)
  var parts = review.waits.numbers()
    .map(zone => Side.all.map(side => reserved(review.waits, side, zone)).join(" / "))

  if review.jam() is some(jam) { parts.push("stuck at {jam.amber} {jam.blue}") }
  if costs_of(review, plan.delays) is some(costs)
      and with_waits(review, plan.delays) is some(film) {
    parts.push("{costs.programs} {costs.waits} {costs.delays}")
    for turn in review.waits.zones.map(zone => handover(film, zone)) {
      parts.push("{turn.first.label} {turn.spare}")
    }
  }

  parts.join("; ")
}

test "300 plans have the zones, verdicts and figures that they've always had" {
  set_time_limit(120s)
  all = List.filled_by(300, seed => summary(mixed_plan(seed)))
  expect all.count(it => it.contains("stuck")) == 102
  expect codec.hex(sha256(all.join("\n")))
    == "fe4f1d6acaee870429f597d3571017a5a2b1a040e5596e94b635cd16e5cfd413"
}

test "so they do with the switch on, and have the same programs" {
  set_time_limit(120s)
  plans = List.filled_by(300, seed => switched_on(mixed_plan(seed)))
  all = plans.map(plan => summary(plan) + file_for(plan.cell))
  expect (all.count(it => it.contains("START")), codec.hex(sha256(all.join("\n"))))
    == (199, "2f320fd3efd141328ac04fc3c1440e8da5dffcbc2170d8a088e83a51021049ac")
}
