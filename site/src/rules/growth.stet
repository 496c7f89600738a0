// Grows the zones out to places, for arms that stop only at keyframes.
import ./route { Route }
import ./zones { Stretch, Zone, add, is_free, keeps_to_places }

// The arm asks at the last place where it may stand, and gives the zone back at the first place
// that it comes to. A zone that it starts in or ends in stays that way.
pub spec fn is_grown(grown: Stretch, stretch: Stretch, route: Route) -> Bool {
  grown.first <= stretch.first
    and (grown.first == 0) == (stretch.first == 0)
    and route.can_stand(grown.first - 1)
    and (every pose in grown.first..stretch.first { not route.can_stand(pose) })
    and grown.last >= stretch.last
    and (grown.last >= route.last_pose()) == (stretch.last >= route.last_pose())
    and not route.is_between_places(grown.last + 1)
    and every pose in stretch.last + 1..=grown.last { route.is_between_places(pose) }
}

pub spec fn is_grown_from(grown: Zone, zones: [Zone], amber: Route, blue: Route) -> Bool {
  any zone in zones {
    is_grown(grown.amber, zone.amber, amber) and is_grown(grown.blue, zone.blue, blue)
  }
}

// A zone that ends up inside another goes, and identical ones become one.
pub fn grow(zones: [Zone], amber: Route, blue: Route) -> List<Zone> {
  claim keeps_to_places(result, amber, blue)
  claim result.is_empty() == zones.is_empty()
  claim every grown in result { is_grown_from(grown, zones, amber, blue) }
  claim every i: Int, j: Int {
    if is_free(result, i, j) { is_free(zones, i, j) }
  }

  var kept = List<Zone>()
  for zone in zones {
    grown = Zone { amber: to_places(zone.amber, amber), blue: to_places(zone.blue, blue) }
    if kept.all(other => other.joined(grown) != other) { add(edit kept, grown) }
  }

  kept
}

fn to_places(stretch: Stretch, route: Route) -> Stretch {
  claim is_grown(result, stretch, route)

  Stretch {
    first: if stretch.first == 0 { 0 } else { route.last_stop(stretch.gate()) + 1 },
    last: route.next_place(stretch.last + 1) - 1,
  }
}

// Zones go by when Amber asks, then when Blue asks, then when Amber gives back.
pub spec fn are_numbered(zones: [Zone]) -> Bool {
  every index in 1..zones.size {
    (one, next) = (zones[index - 1], zones[index])
    if one.amber.first != next.amber.first {
      one.amber.first < next.amber.first
    } else if one.blue.first != next.blue.first {
      one.blue.first < next.blue.first
    } else {
      one.amber.last <= next.amber.last
    }
  }
}

pub fn number(edit zones: List<Zone>) {
  claim is_permutation(zones, old zones) and are_numbered(zones)
  claim every i: Int, j: Int { is_free(zones, i, j) == is_free(old zones, i, j) }

  zones.sort_by(zone => (zone.amber.first, zone.blue.first, zone.amber.last))
}
