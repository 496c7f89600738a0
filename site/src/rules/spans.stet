// Says what each arm is doing through a cycle, as the bars of its track.
import ./arm { Side }
import ./delay { Delay }
import ./film { Film }
import ./waits { Waits }
import ./zone_number { ZoneNumber }

pub type Activity = moving | welding | delayed(id: Int) | waiting(ZoneNumber)

pub data Span { activity: Activity, start: Int, length: Int }

pub fn Span.has(self, moment: F64) -> Bool { F64(@start) <= moment < F64(@start + @length) }

// The spans follow each other with no gaps, until the arm is home.
pub fn track(film: Film, waits: Waits, delays: [Delay], side: Side) -> List<Span> {
  route = waits.route(side)
  var spans = List<Span>()
  for pose, is_weld in route.welds {
    for delay in delays {
      if delay.side == side and delay.pose(route) == pose {
        extend(edit spans, :delayed(delay.id), delay.length)
      }
    }

    for tick in end_of(spans)..film.arrival(side, pose + 1) - 1 {
      extend(edit spans, :waiting(zone_awaited(film, waits, side, tick)), 1)
    }

    extend(edit spans, if is_weld { :welding } else { :moving }, 1)
  }

  spans
}

fn end_of(spans: [Span]) -> Int {
  if spans.last() is some(last) { last.start + last.length } else { 0 }
}

fn extend(edit spans: List<Span>, activity: Activity, length: Int) {
  if edit spans.last() is some(last) and last.activity == activity {
    last.length += length
  } else {
    spans.push(Span { activity, start: end_of(spans), length })
  }
}

// The other arm is in the zone already, or else it wins the zone during this very tick.
fn zone_awaited(film: Film, waits: Waits, side: Side, tick: Int) -> ZoneNumber {
  waits.zone_ahead(side, film.frames[tick])
    else waits.zone_ahead(side, film.frames[tick + 1])
    else panic("an arm that isn't delayed only stands still for a zone")
}

// The time for which an arm is inside a zone. Bands that overlap are on different rows.
pub data Band { key zone: ZoneNumber, start: Int, length: Int, row: Int }

pub fn bands(film: Film, waits: Waits, side: Side) -> List<Band> {
  var placed = List<Band>()
  for zone in waits.numbers().sorted_by(it => waits.zone(it).stretch(side).first) {
    (start, end) = film.time_inside(side, waits.zone(zone).stretch(side))
    var row = 0
    while placed.any(band => band.row == row and band.start + band.length > start) { row += 1 }
    placed.push(Band { zone, start, length: end - start, row })
  }

  placed
}
