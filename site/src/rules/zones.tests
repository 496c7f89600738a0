import ./helpers { route, zone }

// Each line is one of Amber's poses, and has a "#" for each of Blue's that clashes with it.
fn clashes(lines: [Str]) -> Clashes {
  Clashes { rows: lines.map(line => line.bytes.map(mark => mark == '#')) }
}

test "arms that never come close need no zone" {
  expect find_zones(clashes(["...", "..."]), route("."), route("..")).is_empty()
}

test "each patch is one zone, even if it only holds together by its corners" {
  found = clashes([".......", "..#....", ".#...##", "..#..#.", "......."])
  expect find_zones(found, route("...."), route("......"))
    == [zone((1, 3), (1, 2)), zone((2, 3), (5, 6))]
}

test "a zone that starts during a weld is reserved from the start of that weld" {
  found = clashes(["......", "......", "......", "......", "....#.", "......"])
  expect find_zones(found, route(".www."), route("www..")) == [zone((2, 4), (4, 4))]
}

test "a patch that's inside another one's zone doesn't get its own" {
  found = clashes([".....", ".#.#.", "...#.", ".###.", "....."])
  expect find_zones(found, route("...."), route("....")) == [zone((1, 3), (1, 3))]
}
