fn at(x: Int, y: Int) -> Label { Label { box: box_around(x, y, 2, 1) } }

const area = Box { left: 0, top: 0, right: 20, bottom: 20 }

test "a label passes over the edge, an obstacle and an earlier label, or is left out" {
  choices: List<List<Label>> = [
    [at(1, 5), at(10, 10), at(5, 5)],
    [at(6, 6)],
    [],
    [at(5, 5), at(5, 8), at(5, 12)],
  ]
  expect lay_out(choices, area, [box_around(10, 10, 1, 1)]) == [at(5, 5), none, none, at(5, 8)]
}

test "no line goes through another label, whichever comes first" {
  far = Label { ..at(15, 5), line: Line { from_x: 0, from_y: 5, to_x: 15, to_y: 5 } }
  expect lay_out([[far], [at(5, 5)]], area, []) == [far, none]
  expect lay_out([[at(5, 5)], [far]], area, []) == [at(5, 5), none]
}

type Small = Int where -4 <= it <= 4
type Half = Int where 0 <= it <= 3

// No line here goes more than 8 along either axis, so it crosses each whole x and y at one of 840
// equal steps.
test "a line meets a box just when a walk along it does" (ends: [Small; 6], halves: [Half; 2]) {
  line = Line { from_x: ends[0], from_y: ends[1], to_x: ends[2], to_y: ends[3] }
  box = box_around(ends[4], ends[5], halves[0], halves[1])
  steps_inside = List.filled_by(841, step => {
    x = line.from_x * (840 - step) + line.to_x * step
    y = line.from_y * (840 - step) + line.to_y * step
    box.left * 840 <= x <= box.right * 840 and box.top * 840 <= y <= box.bottom * 840
  })

  expect line.meets(box) == steps_inside.has(true)
}
