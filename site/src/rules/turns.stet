// Lets a chosen arm go first in a zone, by giving it that zone from the start of the cycle.
import ./arm { Side }
import ./zones { Stretch, Zone }

// The arm that goes first, by zone number, which counts from 1. In any other zone, either may.
pub type Choices = Map<Int, Side>

// The zones are the same ones in the same order. A chosen arm's stretch begins at the start, and
// nothing else about them differs.
pub spec fn follow_choices(zones: [Zone], unchosen: [Zone], choices: Choices) -> Bool {
  zones.size == unchosen.size and every index in 0..zones.size {
    every side: Side {
      (stretch, was) = (zones[index].stretch(side), unchosen[index].stretch(side))
      stretch.last == was.last
        and stretch.first == if choices.get(index + 1) == side { 0 } else { was.first }
    }
  }
}

pub fn with_choices(zones: [Zone], choices: Choices) -> List<Zone> {
  claim follow_choices(result, zones, choices)

  List.filled_by(zones.size, index => {
    zone = zones[index]
    match choices.get(index + 1) {
      some(:amber) => Zone { ..zone, amber: Stretch { ..zone.amber, first: 0 } }
      some(:blue) => Zone { ..zone, blue: Stretch { ..zone.blue, first: 0 } }
      none => zone
    }
  })
}
