import ../plans { accepted_with_switch, mixed_plan, switched_on }
import ./arm { Spot }
import ./examples { Example }
import ./plan { Cell, Plan }
import ./program { Keyframe }

fn culprits(review: Review) -> List<Culprit> {
  match rejection_of(review) {
    some(:chosen_start(culprit)) => [culprit]
    some(:deadlock(_, _, :take_back(all))) => all
    else => []
  }
}

fn blamed(plan: Plan) -> List<(ZoneNumber, Side)> {
  culprits(Review(plan.cell)).map(it => (it.zone, it.first))
}

fn rejection(plan: Plan) -> Rejection? { rejection_of(Review(plan.cell)) }

test "a start that's shared anyway isn't put down to a choice, and nor is a home in the way" {
  middle = Keyframe { spot: Spot { x: 0, y: 0 }, travel: 10 }
  var plan = Example.empty.plan()
  expect rejection(plan) is none
  plan = plan.with_choice(1, each(none, some(Side.amber)))
  plan.cell.amber.keyframes = [middle]
  plan.cell.blue.keyframes.insert(0, middle)
  expect rejection(plan) == :home_in_the_way(Stuck { side: :blue, pose: 5, needs: 1 })
  plan.cell.blue.keyframes = [middle]
  expect rejection(plan) == :shared_start(1)
}

test "a deadlock with no choices can always be joined, so there's no need to search again" {
  set_time_limit(120s)
  var deadlocks = 0
  for seed in 0..800 {
    review = Review(mixed_plan(seed).with_joining(false).with_switch(seed % 2 == 0).cell)
    some(:deadlock(_, _, remedy)) = rejection_of(review) else continue
    expect remedy == :join and has_zones_to_join(review)
    deadlocks += 1
  }

  expect deadlocks > 10
}

test "a choice is blamed for a start or a deadlock that it brings about, and for no other" {
  expect blamed(switched_on(accepted_with_switch()).with_choice(1, :amber)) == [(1, :amber)]
  expect blamed(Example.near_miss.plan().with_choice(1, :blue).with_choice(2, :amber))
    == [(1, :blue), (2, :amber)]
  standoff = Example.standoff.plan().with_choice(1, :amber)
  expect Review(standoff.cell).jam() is not none and blamed(standoff).is_empty()
}

test "a plan that's only rejected for its choices always has one to blame, and nothing to join" {
  set_time_limit(120s)
  var rejections = 0
  for seed in 0..200 {
    plan = if seed % 2 == 0 { mixed_plan(seed) } else { switched_on(mixed_plan(seed)) }
    before = Review(plan.cell)
    joined = Review(Cell { ..plan.cell, joins_tangled_zones: true })
    (for_blue, for_amber) = (ZoneNumber(1 + seed % 3), ZoneNumber(1 + seed % 5))
    review = Review(plan.with_choice(for_blue, :blue).with_choice(for_amber, :amber).cell)
    expect has_zones_to_join(review) == (joined.waits.zones != before.waits.zones)
    expect culprits(before).is_empty()
    if review.jam() == before.jam() { continue }
    if before.jam() is none { rejections += 1 }
    expect before.jam() is not none or not culprits(review).is_empty()
  }

  expect rejections > 10
}
