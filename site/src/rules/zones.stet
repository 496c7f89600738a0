// Gathers the clashing poses into zones, which only one arm may be inside at a time.
import ./arm { Side }
import ./clashes { Clashes, Progress }
import ./route { Route }
import ./zone_number { ZoneNumber, number_at }

// The poses from `first` to `last`, including both.
pub data Stretch { first: Size, last: Size } where first <= last

pub fn Stretch.has(self, pose: Int) -> Bool { @first <= pose <= @last }

// An arm that can't enter a stretch waits at the pose before it.
pub fn Stretch.gate(self) -> Int { @first - 1 }

fn Stretch.joined(self, other: Stretch) -> Stretch {
  Stretch { first: min(@first, other.first), last: max(@last, other.last) }
}

// A stretch of each arm's program. An arm is inside the zone for as long as it's on its stretch.
pub data Zone { amber: Stretch, blue: Stretch }

pub fn Zone.stretch(self, side: Side) -> Stretch {
  if side == :amber { @amber } else { @blue }
}

pub fn Zone.holds_both(self, amber: Int, blue: Int) -> Bool {
  @amber.has(amber) and @blue.has(blue)
}

// The smallest zone that has all of both.
pub fn Zone.joined(self, other: Zone) -> Zone {
  Zone { amber: @amber.joined(other.amber), blue: @blue.joined(other.blue) }
}

// Whether the arms can be in these two poses without sharing a zone.
pub fn is_free(zones: [Zone], amber: Int, blue: Int) -> Bool {
  not zones.any(zone => zone.holds_both(amber, blue))
}

// The first zone that the arms would share in these two poses.
pub fn shared_zone(zones: [Zone], amber: Int, blue: Int) -> ZoneNumber? {
  number_at(try zones.find_where(zone => zone.holds_both(amber, blue)))
}

pub spec fn covers(zones: [Zone], clashes: Clashes) -> Bool {
  every amber: Int, blue: Int {
    if clashes.has(amber, blue) { not is_free(zones, amber, blue) }
  }
}

// No arm would have to wait for a zone in the middle of a weld.
pub spec fn spares_welds(zones: [Zone], amber: Route, blue: Route) -> Bool {
  every zone in zones {
    not amber.is_mid_weld(zone.amber.first - 1) and not blue.is_mid_weld(zone.blue.first - 1)
  }
}

// Each arm would wait where it can stand, and give each zone back at a place.
pub spec fn keeps_to_places(zones: [Zone], amber: Route, blue: Route) -> Bool {
  every zone in zones {
    amber.can_stand(zone.amber.first - 1)
      and blue.can_stand(zone.blue.first - 1)
      and not amber.is_between_places(zone.amber.last + 1)
      and not blue.is_between_places(zone.blue.last + 1)
  }
}

// Each of a zone's four edges touches a clash that's inside it.
spec fn is_snug(zone: Zone, clashes: Clashes) -> Bool {
  has_clash_at(zone, :amber, zone.amber.first, clashes)
    and has_clash_at(zone, :amber, zone.amber.last, clashes)
    and has_clash_at(zone, :blue, zone.blue.first, clashes)
    and has_clash_at(zone, :blue, zone.blue.last, clashes)
}

// This pose clashes with one on the other arm's stretch of the zone.
spec fn has_clash_at(zone: Zone, side: Side, pose: Int, clashes: Clashes) -> Bool {
  if side == :amber {
    any blue in zone.blue.first..=zone.blue.last { clashes.has(pose, blue) }
  } else {
    any amber in zone.amber.first..=zone.amber.last { clashes.has(amber, pose) }
  }
}

// An arm's stretch of a zone ends at a clash. It starts at one too, or else in a weld that leads to
// one.
pub spec fn is_needed(zone: Zone, side: Side, route: Route, clashes: Clashes) -> Bool {
  stretch = zone.stretch(side)
  has_clash_at(zone, side, stretch.last, clashes) and any start in stretch.first..=stretch.last {
    has_clash_at(zone, side, start, clashes)
      and every pose in stretch.first..start { route.is_mid_weld(pose) }
  }
}

// Makes a zone of each patch of clashes, in the order that Amber comes to them.
pub fn find_zones(clashes: Clashes, amber: Route, blue: Route) -> List<Zone> {
  claim covers(result, clashes)
  claim spares_welds(result, amber, blue)
  claim every zone in result {
    is_needed(zone, :amber, amber, clashes) and is_needed(zone, :blue, blue, clashes)
  }

  var zones = List<Zone>()
  for row in 0..clashes.rows.size {
    invariant every i in 0..row {
      every j: Int {
        if clashes.has(i, j) { not is_free(zones, i, j) }
      }
    }

    for column in 0..clashes.rows[row].size {
      if clashes.has(row, column) and is_free(zones, row, column) {
        patch = patch_around(clashes, row, column)
        add(edit zones, Zone {
          amber: clear_of_welds(patch.amber, amber),
          blue: clear_of_welds(patch.blue, blue),
        })
      }
    }
  }

  zones
}

// Adds a zone, in place of any that lie wholly inside it.
pub fn add(edit zones: List<Zone>, zone: Zone) {
  claim every amber: Int, blue: Int {
    is_free(zones, amber, blue)
      == (is_free(old zones, amber, blue) and not zone.holds_both(amber, blue))
  }

  claim every kept in zones { kept == zone or (old zones).has(kept) }
  claim zones.size == (old zones).count(other => zone.joined(other) != zone) + 1

  zones.retain(other => zone.joined(other) != zone)
  zones.insert(zones.count(other => other.amber.first <= zone.amber.first), zone)
}

// If the gate is in the middle of a weld, this moves it back to where that weld starts.
fn clear_of_welds(stretch: Stretch, route: Route) -> Stretch {
  claim result.first <= stretch.first and result.last == stretch.last
  claim not route.is_mid_weld(result.first - 1)
  claim every pose in result.first..stretch.first { route.is_mid_weld(pose) }

  if stretch.first <= 0 { return stretch }
  Stretch { ..stretch, first: route.stopping_anywhere().last_stop(stretch.gate()) + 1 }
}

// The smallest zone round all the clashes that are linked to this one, by their sides or corners.
fn patch_around(clashes: Clashes, row: Int, column: Int) -> Zone {
  proved require clashes.has(row, column)
  claim terminates
  claim result.holds_both(row, column) and is_snug(result, clashes)

  var patch = zone_of_one(row, column)
  var unseen = copy clashes
  var pending: List<Progress> = [Progress { amber: row, blue: column }]
  while pending.pop() is some(clash) {
    invariant is_snug(patch, clashes)
    invariant every next in pending { clashes.has(next.amber, next.blue) }
    invariant every i: Int, j: Int {
      if unseen.has(i, j) { clashes.has(i, j) }
    }

    decreases count_of(unseen) + pending.size

    patch = patch.joined(zone_of_one(clash.amber, clash.blue))
    spec left = count_of(unseen) + pending.size
    for amber in clash.amber - 1..=clash.amber + 1 {
      for blue in clash.blue - 1..=clash.blue + 1 {
        invariant count_of(unseen) + pending.size == left

        if not unseen.has(amber, blue) { continue }
        unseen.rows[amber][blue] = false
        pending.push(Progress { amber, blue })
      }
    }
  }

  patch
}

spec fn count_of(clashes: Clashes) -> Int {
  clashes.rows.sum(row => row.count(is_clash => is_clash))
}

fn zone_of_one(amber: Int, blue: Int) -> Zone {
  Zone { amber: Stretch { first: amber, last: amber }, blue: Stretch { first: blue, last: blue } }
}
