// Lets a chosen arm go first in a zone, by giving it that zone from the start of the cycle.
import ./arm { Side }
import ./waits { can_reach }
import ./zone_number { ZoneNumber, number_at }
import ./zones { Stretch, Zone, is_free }

// The arm that goes first, by zone number. In any other zone, either may.
pub type Choices = Map<ZoneNumber, Side>

// The zones are the same ones in the same order. A chosen arm's stretch begins at the start, and
// nothing else about them differs. This counts the zones for itself, so it checks `number_at` too.
pub spec fn follow_choices(zones: [Zone], unchosen: [Zone], choices: Choices) -> Bool {
  zones.size == unchosen.size and every index in 0..zones.size {
    every side: Side {
      (stretch, was) = (zones[index].stretch(side), unchosen[index].stretch(side))
      stretch.last == was.last
        and stretch.first == if choices.get(ZoneNumber(index + 1)) == side { 0 } else { was.first }
    }
  }
}

pub fn with_choices(zones: [Zone], choices: Choices) -> List<Zone> {
  claim follow_choices(result, zones, choices)
  claim every amber: Int, blue: Int {
    if is_free(result, amber, blue) { is_free(zones, amber, blue) }
  }

  List.filled_by(zones.size, index => {
    zone = zones[index]
    match choices.get(number_at(index)) {
      some(:amber) => Zone { ..zone, amber: Stretch { ..zone.amber, first: 0 } }
      some(:blue) => Zone { ..zone, blue: Stretch { ..zone.blue, first: 0 } }
      none => zone
    }
  })
}

// With the arms in these poses, neither has got as far as a zone that the other is chosen for,
// unless the other is through it.
pub spec fn keeps_turns(unchosen: [Zone], choices: Choices, amber: Int, blue: Int) -> Bool {
  every index, zone in unchosen {
    match choices.get(ZoneNumber(index + 1)) {
      some(:amber) => blue < zone.blue.first or amber > zone.amber.last
      some(:blue) => amber < zone.amber.first or blue > zone.blue.last
      none => true
    }
  }
}

// That's so wherever any delays could bring them.
pub proof fn turns_are_kept(
  zones: [Zone],
  unchosen: [Zone],
  choices: Choices,
  amber: Int,
  blue: Int,
) {
  require follow_choices(zones, unchosen, choices) and can_reach(zones, amber, blue)
  claim keeps_turns(unchosen, choices, amber, blue)
  decreases max(amber + blue + 1, 0)

  if can_reach(zones, amber - 1, blue) {
    turns_are_kept(zones, unchosen, choices, amber - 1, blue)
  } else if can_reach(zones, amber, blue - 1) {
    turns_are_kept(zones, unchosen, choices, amber, blue - 1)
  }
}
