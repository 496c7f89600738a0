import ./helpers { route, zone }

fn with_zones(zones: List<Zone>) -> Waits {
  Waits { amber: route("......"), blue: route("...."), zones }
}

test "an arm asks for a zone at the pose before it, and gives it back at the pose after it" {
  waits = with_zones([zone((1, 5), (3, 3))])
  expect reservation(waits, :amber, waits.zones[0]) == Reservation { asks_at: 0, gives_back_at: 6 }
  expect reservation(waits, :blue, waits.zones[0]) == Reservation { asks_at: 2, gives_back_at: 4 }
}

test "an arm has a zone that it starts in without asking, and keeps one that it ends in" {
  waits = with_zones([zone((0, 4), (3, 4))])
  expect reservation(waits, :amber, waits.zones[0])
    == Reservation { asks_at: none, gives_back_at: 5 }
  expect reservation(waits, :blue, waits.zones[0])
    == Reservation { asks_at: 2, gives_back_at: none }
}

test "zones are taken together if they have the same gate, on that arm's own side" {
  waits = with_zones([
    zone((2, 2), (0, 0)), zone((2, 4), (3, 3)), zone((3, 5), (3, 3)), zone((2, 5), (0, 1)),
  ])
  expect waits.numbers().map(it => taken_with(waits, :amber, it)) == [[2, 4], [1, 4], [], [1, 2]]
  expect waits.numbers().map(it => taken_with(waits, :blue, it)) == [[], [3], [2], []]
}
