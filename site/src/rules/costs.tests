import ./examples { Example }
import ./film { without_waits }
import ./helpers { zone }

// Both programs take 110 ticks. Amber is in the rear zone from 10 to 30, and Blue comes to its gate
// at 45. Amber's first step out of it ends at 31, which leaves 14 ticks to spare.
fn near_miss() -> Review { Review(Example.near_miss.plan().cell) }

fn late(id: Size, side: Side, at: Size, length: Int) -> Delay { Delay { id, side, at, length } }

test "the rehearsal has no waits, and time to spare" {
  review = near_miss()
  expect review.waits.zones == [zone((10, 30), (46, 61)), zone((46, 61), (10, 30))]
  expect costs_of(review, []) == Costs { programs: 110, waits: 0, delays: 0 }
  film = with_waits(review, []) else panic("the plan was rejected")
  expect review.waits.zones.map(it => handover(film, it))
    == [Handover { first: :amber, spare: 14 }, Handover { first: :blue, spare: 14 }]
}

test "a hesitation that would be a crash without the waits only costs time with them" {
  review = near_miss()
  delays = [late(1, :amber, 20, 25)]
  expect without_waits(review, []).closest_approach(review) is :miss(_)
  expect without_waits(review, [late(1, :amber, 25, 25)]).closest_approach(review) is :collision(_)
  expect with_waits(review, delays)?.closest_approach(review) is some(:miss(_))
  expect costs_of(review, delays) == Costs { programs: 110, waits: 0, delays: 25 }
}

test "a delay is free while the other arm is later still" {
  review = near_miss()
  delays = [late(1, :amber, 100, 20), late(2, :blue, 100, 5)]
  amber = cost_by_length(review, delays, delays[0]) else panic("the plan was rejected")
  blue = cost_by_length(review, delays, delays[1]) else panic("the plan was rejected")
  expect amber[20] == 15 and blue[5] == 0 and blue[23] == 3
  expect longest_free(amber) == 5 and longest_free(blue) == 20
}

test "a rejected plan has no cycle time" {
  expect costs_of(Review(Example.standoff.plan().cell), []) is none
}
