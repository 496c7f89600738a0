// Tells a rejection that's down to who goes first from one that the zones themselves bring about.
import ./arm { Side }
import ./review { Review }
import ./waits { Waits }
import ./zone_number { ZoneNumber }
import ./zones { is_free, shared_zone }

fn without_choices(review: Review) -> Waits { Waits { ..review.waits, zones: review.unchosen } }

// `first` is chosen to go first in this zone.
pub data Culprit { key zone: ZoneNumber, first: Side }

// If the arms wouldn't be stuck in the rejection's poses but for the choices, these are one or two
// that keep them there.
pub fn culprits(review: Review) -> List<Culprit> {
  claim every culprit in result { review.goes_first.get(culprit.zone) == culprit.first }

  jam = review.jam() else return []
  if shared_zone(review.waits.zones, 0, 0) is some(zone) {
    return if is_free(review.unchosen, 0, 0) { [culprit(review, zone)] } else { [] }
  }

  unchosen = without_choices(review)
  Side.all
    .filter(side => unchosen.zone_ahead(side, jam) is none)
    .filter_map(side => culprit(review, try review.waits.zone_ahead(side, jam)))
}

fn culprit(review: Review, zone: ZoneNumber) -> Culprit {
  first = review.goes_first.get(zone) else panic("only a choice makes a zone bigger")
  Culprit { zone, first }
}

// Zones are joined as if there were no choices. So joining does nothing if the arms would then
// never be stuck, or first be stuck for a home that's in the way.
pub fn has_zones_to_join(review: Review) -> Bool {
  unchosen = without_choices(review)
  jam = unchosen.find_jam() else return false
  Side.all.all(side => unchosen.zone_ahead(side, jam) is not none)
}
