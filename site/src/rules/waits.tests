import ./helpers { route, zone }

fn with_zones(zones: List<Zone>) -> Waits {
  Waits { amber: route("........"), blue: route("........"), zones }
}

test "zones that are taken in the same order, or one at a time, can't jam" {
  expect check(with_zones([zone((2, 4), (2, 4)), zone((4, 6), (4, 6))])) is :accepted(_)
  expect check(with_zones([zone((2, 3), (5, 6)), zone((5, 6), (2, 3))])) is :accepted(_)
}

test "zones that are taken in opposite orders, with no gap between them, are rejected" {
  waits = with_zones([zone((2, 3), (4, 6)), zone((4, 6), (2, 3))])
  jam = Progress { amber: 3, blue: 3 }
  expect check(waits) == :rejected(jam)
  expect waits.zone_ahead(:amber, jam) == 1 and waits.zone_ahead(:blue, jam) == 0
}

test "a trap that no delay can lead into is no reason to reject a plan" {
  trap: List<Zone> = [zone((2, 3), (4, 6)), zone((4, 6), (2, 3))]
  expect check(with_zones(trap)) is :rejected(_)
  expect check(with_zones(trap + [zone((1, 6), (1, 6))])) is :accepted(_)
}

test "an arm that finishes inside a zone would block the other for good" {
  expect check(with_zones([zone((7, 8), (3, 4))])) == :rejected(Progress { amber: 8, blue: 2 })
}

test "arms that start in the same zone are rejected there" {
  expect check(with_zones([zone((0, 1), (0, 1))])) == :rejected(Progress { amber: 0, blue: 0 })
}

test "joining makes one zone of two that are tangled, and leaves the rest" {
  var waits = with_zones([zone((1, 2), (3, 4)), zone((3, 4), (1, 2)), zone((6, 7), (6, 7))])
  waits.join_tangled_zones()
  expect waits.zones == [zone((1, 4), (1, 4)), zone((6, 7), (6, 7))]
  expect check(waits) is :accepted(_)
}

test "joining gives up on a home that's in the way" {
  var waits = with_zones([zone((7, 8), (3, 4))])
  waits.join_tangled_zones()
  expect waits.zones == [zone((7, 8), (3, 4))]
}
