// Why a plan is rejected, and what the page offers for it. views/verdict.stet only puts that into
// words.
import ./arm { Side }
import ./clashes { Progress }
import ./review { Review }
import ./waits { Waits }
import ./zone_number { ZoneNumber }
import ./zones { shared_zone }

pub type Rejection =
  // Both arms start inside this zone, whoever goes first. She's told to move their homes apart.
  | shared_start(ZoneNumber)
  // An arm is chosen for a zone that the other starts in. She can take that choice back.
  | chosen_start(Culprit)
  // This arm would wait for ever if the other finished first. She's told to move the other's home.
  | home_in_the_way(Stuck)
  // Each arm could be left waiting for the other.
  | deadlock(amber: Stuck, blue: Stuck, remedy: Remedy)

pub type Remedy =
  // The arms wouldn't be stuck in these poses but for one or two choices, which she can take back.
  | take_back(List<Culprit>)
  // No choice is to blame, and she can join the two zones.
  | join
  // Joining would do nothing either. She's told to try letting one arm go first in both.
  | choose

// `first` is chosen to go first in this zone.
pub data Culprit { key zone: ZoneNumber, first: Side }

// An arm that's at this pose, and can't go on without a zone that the other has.
pub data Stuck { side: Side, pose: Int, needs: ZoneNumber }

pub fn rejection_of(review: Review) -> Rejection? {
  claim (result is none) == (review.jam() is none)
  claim if result is some(:chosen_start(culprit)) { is_chosen(review, culprit) }
  claim if result is some(:deadlock(_, _, :take_back(culprits))) {
    every culprit in culprits { is_chosen(review, culprit) }
  }

  jam = try review.jam()
  if shared_zone(review.unchosen, 0, 0) is some(zone) { return :shared_start(zone) }
  if shared_zone(review.waits.zones, 0, 0) is some(zone) {
    return :chosen_start(culprit_for(review, zone))
  }

  // An arm with no zone ahead of it has finished, and so is at home.
  match (stuck(review, :amber, jam), stuck(review, :blue, jam)) {
    (some(amber), some(blue)) => :deadlock(amber, blue, remedy_for(review, jam, [amber, blue]))
    (some(arm), none) | (none, some(arm)) => :home_in_the_way(arm)
    (none, none) => panic("arms that have both finished aren't stuck")
  }
}

spec fn is_chosen(review: Review, culprit: Culprit) -> Bool {
  review.goes_first.get(culprit.zone) == culprit.first
}

fn stuck(review: Review, side: Side, jam: Progress) -> Stuck? {
  Stuck { side, pose: jam.of(side), needs: try review.waits.zone_ahead(side, jam) }
}

fn remedy_for(review: Review, jam: Progress, arms: [Stuck]) -> Remedy {
  unchosen = without_choices(review)
  culprits = arms
    .filter(arm => unchosen.zone_ahead(arm.side, jam) is none)
    .map(arm => culprit_for(review, arm.needs))
  if not culprits.is_empty() { return :take_back(culprits) }

  // With no choices, this deadlock is the very one that joining starts from. That saves searching
  // all of the poses again.
  if review.goes_first.is_empty() or has_zones_to_join(review) { :join } else { :choose }
}

fn culprit_for(review: Review, zone: ZoneNumber) -> Culprit {
  first = review.goes_first.get(zone) else panic("only a choice makes a zone bigger")
  Culprit { zone, first }
}

// Zones are joined as if there were no choices. So joining does nothing if the arms would then
// never be stuck, or first be stuck for a home that's in the way.
fn has_zones_to_join(review: Review) -> Bool {
  unchosen = without_choices(review)
  jam = unchosen.find_jam() else return false
  Side.all.all(side => unchosen.zone_ahead(side, jam) is not none)
}

fn without_choices(review: Review) -> Waits { Waits { ..review.waits, zones: review.unchosen } }
