import ../plans { mixed_plan }
import ./arm { Side }
import ./helpers { taught, zone }
import ./plan { Cell }
import ./program { Program }
import ./review { Review }
import ./sheet { reservation }

// The places are 0, 3, 5, 7 and 10, and 5 is between two welds.
fn grown(zones: [Zone]) -> List<Zone> { grow(zones, taught("...|ww|ww|..."), taught("...|...")) }

test "a zone is asked for where the arm may stand, and given back at any place" {
  expect grown([zone((2, 3), (5, 5))]) == [zone((1, 4), (4, 5))]
  expect grown([zone((7, 7), (4, 4))]) == [zone((4, 9), (4, 5))]
  expect grown([zone((4, 6), (1, 2))]) == [zone((4, 6), (1, 2))]
}

test "the start and the end stay, and aren't grown into" {
  expect grown([zone((0, 0), (6, 6))]) == [zone((0, 2), (4, 6))]
  expect grown([zone((1, 1), (5, 5))]) == [zone((1, 2), (4, 5))]
}

test "a zone that's then inside another goes, whichever comes first, and twins become one" {
  (small, large) = (zone((1, 1), (1, 1)), zone((2, 4), (2, 2)))
  expect grown([small, large]) == [zone((1, 4), (1, 2))]
  expect grown([large, small]) == [zone((1, 4), (1, 2))]
  expect grown([small, zone((2, 2), (2, 2))]) == [zone((1, 2), (1, 2))]
}

test "zones are numbered by when Amber asks, then when Blue asks, then when Amber gives back" {
  wanted: List<Zone> = [
    zone((0, 9), (7, 7)), zone((1, 9), (0, 1)), zone((1, 2), (1, 9)), zone((1, 4), (1, 5)),
    zone((4, 4), (0, 0)),
  ]

  var zones = wanted.reversed()
  number(edit zones)
  expect zones == wanted
}

// A plain model from here on, in the times of the table. The start is -1, and the end is 1,000.
data Times { asks: Int, gives_back: Int }

fn times_in(review: Review) -> List<List<Times>> {
  review.waits.zones.map(zone => Side.all.map(side => {
    reserved = reservation(review.waits, side, zone)
    Times { asks: reserved.asks_at else -1, gives_back: reserved.gives_back_at else 1000 }
  }))
}

// Each place's time, and whether the arm may stand there.
fn places_of(program: Program) -> List<(Int, Bool)> {
  var places: List<(Int, Bool)> = [(0, true)], time = 0
  for index, keyframe in program.keyframes {
    seam_follows = program.keyframes.get(index + 1)?.is_seam else false
    time += keyframe.travel
    places.push((time, not (keyframe.is_seam and (keyframe.spot_weld > 0 or seam_follows))))
    time += keyframe.spot_weld
    if keyframe.spot_weld > 0 { places.push((time, not seam_follows)) }
  }

  places
}

fn moved_out(times: Times, program: Program) -> Times {
  places = places_of(program)
  Times {
    asks: places.last_where(((time, may_stand)) => may_stand and time <= times.asks)?.0 else -1,
    gives_back: places.first_where(((time, _)) => time >= times.gives_back)?.0 else 1000,
  }
}

fn is_inside(inner: [Times], outer: [Times]) -> Bool {
  [0, 1].all(
    arm => outer[arm].asks <= inner[arm].asks and inner[arm].gives_back <= outer[arm].gives_back
  )
}

fn in_order(zones: [List<Times>]) -> List<List<Times>> {
  zones.sorted_by(zone => (zone[0].asks, zone[1].asks, zone[0].gives_back))
}

test "the switch gives the zones that a plain model does, and joined ones are numbered afresh" {
  set_time_limit(120s)
  cell = Cell { ..mixed_plan(each(0..150)).cell, joins_tangled_zones: false }
  all = Set.of(
    times_in(Review(cell))
      .map(zone => Side.all.map(side => moved_out(zone[Int(side)], cell.program(side))))
  ).keys()
  outermost = all.filter(zone => all.count(other => is_inside(zone, other)) == 1)
  expect times_in(Review(Cell { ..cell, stops_only_at_keyframes: true })) == in_order(outermost)

  joined =
    times_in(Review(Cell { ..cell, stops_only_at_keyframes: true, joins_tangled_zones: true }))
  expect joined == in_order(joined)
  expect joined.all(zone => joined.count(other => is_inside(zone, other)) == 1)
  expect outermost.all(zone => joined.any(other => is_inside(zone, other)))
}
