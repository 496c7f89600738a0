// A choice belongs to its zone's number, so this says when an edit may have left it on another
// space.
import ./arm { Side }
import ./review { Review }
import ./turns { Choices }
import ./zone_number { ZoneNumber }

pub data Numbering { zone_count: Int, stops_only_at_keyframes: Bool, goes_first: Choices }

pub fn numbering_of(review: Review) -> Numbering {
  Numbering {
    zone_count: review.waits.zones.size,
    stops_only_at_keyframes: review.stops_only_at_keyframes,
    goes_first: review.goes_first,
  }
}

// A choice for a number that no zone has isn't in the table.
fn Numbering.shows_a_choice(self) -> Bool {
  @goes_first.any((number, _) => number.is_among(@zone_count))
}

spec fn Numbering.shown(self, number: ZoneNumber) -> Side? {
  if 1 <= Int(number) <= @zone_count { @goes_first.get(number) } else { none }
}

pub fn needs_warning(before: Numbering, after: Numbering) -> Bool {
  // A choice that she hasn't changed never drops out of the table, or turns up in it, unannounced.
  claim every number: ZoneNumber {
    result
      or before.shown(number) == after.shown(number)
      or before.goes_first.get(number) != after.goes_first.get(number)
  }

  claim every number: ZoneNumber {
    result
      or before.stops_only_at_keyframes == after.stops_only_at_keyframes
      or (before.shown(number) is none and after.shown(number) is none)
  }

  claim if result {
    any number: ZoneNumber {
      before.shown(number) is not none or after.shown(number) is not none
    }
  }

  may_be_renumbered = before.zone_count != after.zone_count
    or before.stops_only_at_keyframes != after.stops_only_at_keyframes
  may_be_renumbered and (before.shows_a_choice() or after.shows_a_choice())
}
