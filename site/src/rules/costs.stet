// The figures that the engineer reads: what the waits and the delays cost, and how each zone went.
import ./arm { Side }
import ./delay { Delay, longest_delay }
import ./film { Film, with_waits }
import ./review { Review }
import ./spans { Span }
import ./zone_number { ZoneNumber }
import ./zones { Zone }

// A cycle's time in ticks, in three parts. `programs` is the longer of the two as they're written.
// `delays` can be negative, since a delay can hand a zone to the arm that makes better use of it.
pub data Costs { programs: Int, waits: Int, delays: Int }

pub fn Costs.total(self) -> Int { @programs + @waits + @delays }

pub fn costs_of(review: Review, delays: [Delay]) -> Costs? {
  claim (result is none) == (review.jam() is not none)
  claim if result is some(costs) {
    costs.programs == max(review.amber.program.duration(), review.blue.program.duration())
      and costs.waits >= 0
      and review.frames([])?.size == costs.programs + costs.waits + 1
      and review.frames(delays)?.size == costs.total() + 1
  }

  programs = max(review.amber.route.last_pose(), review.blue.route.last_pose())
  on_time = try cycle_time(review, [])
  Costs { programs, waits: on_time - programs, delays: (try cycle_time(review, delays)) - on_time }
}

// What a delay would add to the cycle at each length from 0 up, with the other delays as they are.
pub fn cost_by_length(review: Review, delays: [Delay], delay: Delay) -> List<Int>? {
  var trial = delays.filter(other => other.id != delay.id)
  without = try cycle_time(review, trial)
  trial.push(delay)
  var costs: List<Int> = [0]
  for length in 1..=longest_delay {
    trial[trial.size - 1].length = length
    costs.push((try cycle_time(review, trial)) - without)
  }

  costs
}

// How long a delay can get before it first costs anything.
pub fn longest_free(costs: [Int]) -> Int {
  (costs.find_where(cost => cost > 0) else costs.size) - 1
}

fn cycle_time(review: Review, delays: [Delay]) -> Int? { with_waits(review, delays)?.length() }

// Which arm has a zone first, and for how many ticks it's then empty before the other sets out for
// it.
pub data Handover { first: Side, spare: Int }

pub fn handover(film: Film, zone: Zone) -> Handover {
  (amber_in, amber_out) = film.time_inside(:amber, zone.amber)
  (blue_in, blue_out) = film.time_inside(:blue, zone.blue)
  if amber_in < blue_in {
    Handover { first: :amber, spare: blue_in - amber_out - 1 }
  } else {
    Handover { first: :blue, spare: amber_in - blue_out - 1 }
  }
}

pub fn time_waited(track: [Span], zone: ZoneNumber) -> Int {
  track.sum(span => if span.activity == :waiting(zone) { span.length } else { 0 })
}
