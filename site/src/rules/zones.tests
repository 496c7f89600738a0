import ./helpers { route, zone }

// Each line is one of Amber's poses, and has a "#" for each of Blue's that clashes with it.
fn clashes(lines: [Str]) -> Clashes {
  Clashes { rows: lines.map(line => line.bytes.map(mark => mark == '#')) }
}

test "arms that never come close need no zone" {
  expect find_zones(clashes(["...", "..."]), route("."), route("..")).is_empty()
}

test "each patch is one zone, even if it only holds together by its corners" {
  found = clashes([".......", "..#....", ".#...##", "..#..#.", "......."])
  expect find_zones(found, route("...."), route("......"))
    == [zone((1, 3), (1, 2)), zone((2, 3), (5, 6))]
}

test "a zone that starts during a weld is reserved from the start of that weld" {
  found = clashes(["......", "......", "......", "......", "....#.", "......"])
  expect find_zones(found, route(".www."), route("www..")) == [zone((2, 4), (4, 4))]
}

test "a patch that's inside another one's zone doesn't get its own" {
  found = clashes([".....", ".#.#.", "...#.", ".###.", "....."])
  expect find_zones(found, route("...."), route("....")) == [zone((1, 3), (1, 3))]
}

type Place = Int where 0 <= it <= 8

// Grows a patch for as long as any clash touches it, by a side or a corner.
fn patch_of(start: (Place, Place), marks: [(Place, Place)]) -> List<(Place, Place)> {
  var patch: List<(Place, Place)> = [start]
  while marks.first_where(mark => not patch.has(mark) and patch.any(it => touch(it, mark)))
      is some(next) {
    patch.push(next)
  }

  patch
}

fn touch(a: (Place, Place), b: (Place, Place)) -> Bool {
  (a.0 - b.0).abs() <= 1 and (a.1 - b.1).abs() <= 1
}

// The poses from the least to the greatest, and any before them that are in the same weld.
fn stretch_over(poses: [Int], welds: [Bool]) -> (Int, Int) {
  var first = poses.min() else 0
  while first >= 2 and welds[first - 2] and welds[first - 1] { first -= 1 }
  (first, poses.max() else 0)
}

test "each zone is the box round one patch, and none is inside another" (
  amber_welds: [Bool; 8],
  blue_welds: [Bool; 8],
  marks: [(Place, Place); 12],
) {
  rows = List.filled_by(9, i => List.filled_by(9, j => marks.any(((a, b)) => a == i and b == j)))
  zones = find_zones(Clashes { rows }, Route { welds: amber_welds }, Route { welds: blue_welds })
  boxes = marks.map(mark => {
    patch = patch_of(mark, marks)
    zone(
      stretch_over(patch.map(it => Int(it.0)), amber_welds),
      stretch_over(patch.map(it => Int(it.1)), blue_welds),
    )
  })

  expect zones.all(it => boxes.has(it))
  expect zones.all(it => zones.count(other => other.joined(it) == other) == 1)
  expect zones == zones.sorted_by(it => it.amber.first)
}
