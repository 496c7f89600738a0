// A page test's taps are too far apart in time to be a double-tap, so the count is tested here.
test "a tap repeats the last one only if it's both quick and close" {
  first = tap_after(none, Point { x: 100.0, y: 100.0 }, 1000.0)
  second = tap_after(first, Point { x: 112.0, y: 116.0 }, 1500.0)
  expect first.count == 1 and second.count == 2
  expect tap_after(second, second.at, 2000.0).count == 3
  expect tap_after(second, second.at, 2001.0).count == 1
  expect tap_after(second, Point { x: 112.0, y: 137.0 }, 1600.0).count == 1
}
