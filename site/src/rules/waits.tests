import ./helpers { Pick, choices_of, route, zone }
import ./clashes { Clashes }
import ./growth { grow }
import ./turns { with_choices }
import ./zones { find_zones }

fn with_zones(zones: List<Zone>) -> Waits {
  Waits { amber: route("........"), blue: route("........"), zones }
}

test "zones that are taken in the same order, or one at a time, can't jam" {
  expect check(with_zones([zone((2, 4), (2, 4)), zone((4, 6), (4, 6))])) is :accepted(_)
  expect check(with_zones([zone((2, 3), (5, 6)), zone((5, 6), (2, 3))])) is :accepted(_)
}

test "zones that are taken in opposite orders, with no gap between them, are rejected" {
  waits = with_zones([zone((2, 3), (4, 6)), zone((4, 6), (2, 3))])
  jam = Progress { amber: 3, blue: 3 }
  expect check(waits) == :rejected(jam)
  expect waits.zone_ahead(:amber, jam) == 2 and waits.zone_ahead(:blue, jam) == 1
}

test "a trap that no delay can lead into is no reason to reject a plan" {
  trap: List<Zone> = [zone((2, 3), (4, 6)), zone((4, 6), (2, 3))]
  expect check(with_zones(trap)) is :rejected(_)
  expect check(with_zones(trap + [zone((1, 6), (1, 6))])) is :accepted(_)
}

test "an arm that finishes inside a zone would block the other for good" {
  expect check(with_zones([zone((7, 8), (3, 4))])) == :rejected(Progress { amber: 8, blue: 2 })
}

test "arms that start in the same zone are rejected there" {
  expect check(with_zones([zone((0, 1), (0, 1))])) == :rejected(Progress { amber: 0, blue: 0 })
}

test "joining makes one zone of two that are tangled, and leaves the rest" {
  var waits = with_zones([zone((1, 2), (3, 4)), zone((3, 4), (1, 2)), zone((6, 7), (6, 7))])
  waits.join_tangled_zones()
  expect waits.zones == [zone((1, 4), (1, 4)), zone((6, 7), (6, 7))]
  expect check(waits) is :accepted(_)
}

test "joining gives up on a home that's in the way" {
  var waits = with_zones([zone((7, 8), (3, 4))])
  waits.join_tangled_zones()
  expect waits.zones == [zone((7, 8), (3, 4))]
}

// Plays out every choice of who hesitates, from the start. Unlike `can_reach`, it only lets an arm
// hesitate where it can stand, as a real delay does. Returns each pair of poses where both are
// stuck.
fn dead_ends(waits: Waits) -> List<(Int, Int)> {
  var found = List<(Int, Int)>(), seen = Set<(Int, Int)>()
  var pending: List<(Int, Int)> = [(0, 0)]
  while pending.pop() is some((amber, blue)) {
    if seen.has((amber, blue)) { continue }
    seen.add((amber, blue))
    moves = [(amber + 1, blue), (amber, blue + 1), (amber + 1, blue + 1)].filter(
      ((a, b)) => a <= waits.amber.welds.size
        and b <= waits.blue.welds.size
        and (a > amber or waits.amber.can_stand(a))
        and (b > blue or waits.blue.can_stand(b))
        and not shares(waits, a, b)
        and not shares(waits, a, blue)
        and not shares(waits, amber, b)
    )
    if moves.is_empty() and (amber, blue) != (waits.amber.welds.size, waits.blue.welds.size) {
      found.push((amber, blue))
    }

    pending.extend(moves)
  }

  found
}

fn shares(waits: Waits, amber: Int, blue: Int) -> Bool {
  waits.zones.any(
    it => it.amber.first <= amber <= it.amber.last and it.blue.first <= blue <= it.blue.last
  )
}

type Inner = Int where 1 <= it <= 8

test "a plan is rejected just when real delays could leave it stuck" (
  amber_welds: [Bool; 9],
  blue_welds: [Bool; 9],
  amber_places: [Bool; 10],
  blue_places: [Bool; 10],
  clashing: [(Inner, Inner); 4],
  picks: [Pick; 2],
) {
  (amber, blue) = (Route { welds: amber_welds }, Route { welds: blue_welds })
  rows =
    List.filled_by(10, i => List.filled_by(10, j => clashing.any(((a, b)) => a == i and b == j)))
  zones = find_zones(Clashes { rows }, amber, blue)
  expect_real_verdict(Waits { amber, blue, zones })

  // The same again, for arms that stop only at keyframes.
  (one, other) = (Route { ..amber, places: amber_places }, Route { ..blue, places: blue_places })
  expect_real_verdict(Waits { amber: one, blue: other, zones: grow(zones, one, other) })

  // And again, with arms that are chosen to go first.
  expect_real_verdict(Waits { amber, blue, zones: with_choices(zones, choices_of(picks)) })
  chosen = with_choices(grow(zones, one, other), choices_of(picks))
  expect_real_verdict(Waits { amber: one, blue: other, zones: chosen })
}

fn expect_real_verdict(waits: Waits) {
  match check(waits) {
    :accepted(_) => expect dead_ends(waits).is_empty()
    :rejected(at) => expect dead_ends(waits).has((at.amber, at.blue))
  }
}
