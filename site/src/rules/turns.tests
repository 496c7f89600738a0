import ../plans { accepted_with_switch, close_waits, mixed_plan, switched_on, three_together }
import ./costs { Costs, costs_of }
import ./clashes { Progress }
import ./delay { Delay }
import ./examples { Example }
import ./helpers { zone }
import ./plan { Plan }
import ./review { Review }

test "the chosen arm's stretch begins at the start, and a number with no zone does nothing" {
  zones = [zone((2, 3), (5, 6)), zone((5, 6), (2, 3)), zone((7, 7), (7, 8))]
  choices: Choices = Map.of_pairs([(3, :amber), (1, :blue), (4, :blue), (0, :amber)])
  expect with_choices(zones, choices)
    == [zone((2, 3), (0, 6)), zone((5, 6), (2, 3)), zone((0, 7), (7, 8))]
}

fn costs(plan: Plan) -> Costs? { costs_of(Review(plan.cell), plan.delays) }

test "a choice can cost time, or save it" {
  expect costs(Example.near_miss.plan().with_choice(1, :blue))
    == Costs { programs: 110, waits: 53, delays: 0 }
  expect costs(switched_on(close_waits()).with_choice(4, :blue))?.total() == 78
  expect costs(three_together().with_choice(2, :blue))?.total() == 77
}

test "the chosen arm goes first even when it's late" {
  plan = Plan {
    ..switched_on(three_together()),
    delays: [Delay { id: 1, side: :amber, at: 5, length: 20 }],
  }

  expect costs(plan)?.total() == 100
  expect costs(plan.with_choice(1, :amber)) == Costs { programs: 60, waits: 50, delays: 20 }
}

test "a choice can get a plan accepted" {
  expect costs(Example.standoff.plan()) is none
  expect costs(Example.standoff.plan().with_choice(1, :blue)) is not none
}

test "choices that leave each arm waiting for the other are rejected, even with joining on" {
  var plan = Example.near_miss.plan().with_choice(1, :blue).with_choice(2, :amber)
  plan.cell.joins_tangled_zones = each(false, true)
  review = Review(plan.cell)
  expect review.jam() == Progress { amber: 9, blue: 9 } and review.waits.zones.size == 2
}

test "an arm can't go first in a zone that the other starts in" {
  plan = switched_on(accepted_with_switch())
  expect Review(plan.with_choice(1, :amber).cell).jam() == Progress { amber: 0, blue: 0 }
  expect costs(plan.with_choice(1, :blue)) == costs(plan)
}

// The stretches here come from the plan with no choices, so they owe nothing to `with_choices`.
test "the chosen arm is through before the other sets out, however late it is" {
  set_time_limit(120s)
  var runs = 0
  for seed in 0..200 {
    plan = if seed % 2 == 0 { mixed_plan(seed) } else { switched_on(mixed_plan(seed)) }
    zones = Review(plan.cell).waits.zones
    if zones.is_empty() { continue }
    index = seed % zones.size
    for first in Side.all {
      review = Review(plan.with_choice(ZoneNumber(index + 1), first).cell)
      expect review.unchosen == zones
      late = List.filled_by(9, id => Delay { id, side: first, at: seed % 7 * id, length: 80 })
      frames = review.frames(plan.delays + late) else continue
      (own, others) = (zones[index].stretch(first), zones[index].stretch(first.other()))
      enters =
        frames.find_where(at => others.has(at.of(first.other()))) else panic("it never enters")
      expect frames[enters - 1].of(first) > own.last
      runs += 1
    }
  }

  expect runs > 100
}
