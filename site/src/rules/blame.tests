import ../plans { accepted_with_switch, mixed_plan, switched_on }
import ./examples { Example }
import ./plan { Cell, Plan }

fn blamed(plan: Plan) -> List<(ZoneNumber, Side)> {
  culprits(Review(plan.cell)).map(it => (it.zone, it.first))
}

test "a choice is blamed for a start or a deadlock that it brings about, and for no other" {
  expect blamed(switched_on(accepted_with_switch()).with_choice(1, :amber)) == [(1, :amber)]
  expect blamed(Example.near_miss.plan().with_choice(1, :blue).with_choice(2, :amber))
    == [(1, :blue), (2, :amber)]
  standoff = Example.standoff.plan().with_choice(1, :amber)
  expect Review(standoff.cell).jam() is not none and blamed(standoff).is_empty()
}

test "a plan that's only rejected for its choices always has one to blame, and nothing to join" {
  set_time_limit(120s)
  var rejections = 0
  for seed in 0..200 {
    plan = if seed % 2 == 0 { mixed_plan(seed) } else { switched_on(mixed_plan(seed)) }
    before = Review(plan.cell)
    joined = Review(Cell { ..plan.cell, joins_tangled_zones: true })
    (for_blue, for_amber) = (ZoneNumber(1 + seed % 3), ZoneNumber(1 + seed % 5))
    review = Review(plan.with_choice(for_blue, :blue).with_choice(for_amber, :amber).cell)
    expect has_zones_to_join(review) == (joined.waits.zones != before.waits.zones)
    expect culprits(before).is_empty()
    if review.jam() == before.jam() { continue }
    if before.jam() is none { rejections += 1 }
    expect before.jam() is not none or not culprits(review).is_empty()
  }

  expect rejections > 10
}
