import ./clashes { Progress }
import ./film { with_waits }
import ./helpers { Pick, Tour, choices_of, route, zone }
import ./plan { Cell }
import ./review { Review }
import ./run { run }
import ./waits { check }

test "a track has a bar for each move, weld, delay and wait" {
  waits = Waits { amber: route(".ww.."), blue: route("...w."), zones: [zone((1, 3), (3, 4))] }
  :accepted(interlock) = check(waits) else panic("the waits were rejected")
  delays = [Delay { id: 7, side: :amber, at: 2, length: 2 }]
  film = Film { frames: run(interlock, delays) }
  expect track(film, waits, delays, :amber).map(span => (span.activity, span.start, span.length))
    == [(:moving, 0, 1), (:delayed(7), 1, 2), (:welding, 3, 2), (:moving, 5, 2)]
  expect track(film, waits, delays, :blue).map(span => (span.activity, span.start, span.length))
    == [(:moving, 0, 2), (:waiting(1), 2, 4), (:moving, 6, 1), (:welding, 7, 1), (:moving, 8, 1)]
}

type Early = Int where 0 <= it <= 60
type Short = Int where 1 <= it <= 25

test "the bars agree with the film, each delay is served in full, and no wait is needless" (
  one: Tour,
  other: Tour,
  stops_only_at_keyframes: Bool,
  picks: [Pick; 2],
  late: List<(Side, Early, Short)>,
) {
  review = Review(Cell {
    amber: one.program(:amber),
    blue: other.program(:blue),
    joins_tangled_zones: true,
    stops_only_at_keyframes,
    goes_first: if each(false, true) { choices_of(picks) } else { Map() },
  })

  delays = List.filled_by(late.size, id => Delay {
    id,
    side: late[id].0,
    at: late[id].1,
    length: late[id].2,
  })

  film = with_waits(review, delays) else return
  for side in Side.all {
    spans = track(film, review.waits, delays, side)
    for span in spans {
      (start, end) = (film.frames[span.start], film.frames[span.start + span.length])
      expect end.of(side) - start.of(side)
        == if span.activity is :moving | :welding { span.length } else { 0 }
      if span.activity is :waiting(number) {
        awaited = review.waits.zones[Int(number) - 1]
        expect awaited.stretch(side).gate() == start.of(side)
        expect awaited.stretch(side.other())
            .has(film.frames[span.start + span.length - 1].of(side.other()))
          or awaited.stretch(side.other()).has(end.of(side.other()))
      }
    }

    expect spans.filter(span => span.activity is :delayed(_)).map(span => span.length).sorted()
      == delays.filter(delay => delay.side == side).map(delay => Int(delay.length)).sorted()
  }
}

test "zones that an arm is in together are on different rows" {
  zones = [zone((1, 3), (4, 4)), zone((2, 2), (1, 1)), zone((4, 4), (2, 2))]
  film = Film { frames: List.filled_by(6, tick => Progress { amber: tick, blue: tick }) }
  waits = Waits { amber: route("....."), blue: route("....."), zones }
  expect bands(film, waits, :amber).map(band => (band.zone, band.start, band.length, band.row))
    == [(1, 1, 3, 0), (2, 2, 1, 1), (3, 4, 1, 0)]
  expect bands(film, waits, :blue).map(band => (band.zone, band.row)) == [(2, 0), (3, 0), (1, 0)]
}
