fn segment(x1: Int, y1: Int, x2: Int, y2: Int) -> Segment {
  Segment { from: Point { x: F64(x1), y: F64(y1) }, to: Point { x: F64(x2), y: F64(y2) } }
}

test "segments that cross, touch, run side by side or line up" {
  floor = segment(0, 0, 10, 0)
  expect floor.distance_to(segment(5, -5, 5, 5)) == 0.0
  expect floor.distance_to(segment(5, 0, 5, 5)) == 0.0
  expect floor.distance_to(segment(2, 3, 8, 3)) == 3.0
  expect floor.distance_to(segment(14, 0, 20, 0)) == 4.0
  expect floor.distance_to(segment(13, 4, 13, 4)) == 5.0
}

type Small = Int where -20 <= it <= 20

test "the distance agrees with a search along both segments" (ends: [Small; 8]) {
  one = segment(ends[0], ends[1], ends[2], ends[3])
  other = segment(ends[4], ends[5], ends[6], ends[7])
  var nearest = F64.infinity()
  for i in 0..=60 {
    here = one.from.toward(one.to, F64(i) / 60.0)
    for j in 0..=60 {
      nearest = min(nearest, here.distance_to(other.from.toward(other.to, F64(j) / 60.0)))
    }
  }

  // The points that were tried are less than 1 apart on each segment.
  expect nearest - 1.0 <= one.distance_to(other) <= nearest + 0.000001
}
