import ./by_the_table { cells_of, follow }
import ./rules/examples { Example }
import ./rules/helpers { Tour, route, zone }
import ./rules/plan { Cell, Clearance }
import ./rules/review { Review }

test "robots that follow the table are safe just when the plan is accepted" (
  one: Tour,
  other: Tour,
  clearance: Clearance,
  joins_tangled_zones: Bool,
) {
  (amber, blue) = (one.program(:amber), other.program(:blue))
  review = Review(Cell { amber, blue, clearance, joins_tangled_zones })
  expect (follow(review.waits, cells_of(review.waits)) == :safe) == (review.jam() is none)
}

test "robots that follow the examples' tables only get stuck in the standoff" {
  for example in Example.all {
    waits = Review(example.plan().cell).waits
    expect follow(waits, cells_of(waits)) == if example == :standoff { :stuck } else { :safe }
  }
}

test "a zone can be one arm's from the start, and the other's to the end" {
  waits = Waits { amber: route("...."), blue: route("...."), zones: [zone((0, 2), (2, 4))] }
  expect cells_of(waits) == [("The start to 0.3 s", "0.1 s to the end")]
  expect follow(waits, cells_of(waits)) == :safe
}

test "a table whose times are a tick out isn't safe" {
  waits = Waits { amber: route("....."), blue: route(".ww.."), zones: [zone((2, 3), (2, 3))] }
  expect follow(waits, [("0.1 s to 0.4 s", "0.1 s to 0.4 s")]) == :safe
  expect follow(waits, [("0.2 s to 0.4 s", "0.1 s to 0.4 s")]) == :shared_a_zone
  expect follow(waits, [("0.1 s to 0.3 s", "0.1 s to 0.4 s")]) == :shared_a_zone

  later = Waits { ..waits, zones: [zone((2, 3), (3, 3))] }
  expect follow(later, cells_of(later)) == :stopped_in_a_weld
}
