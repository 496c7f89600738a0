// The tags on the floor, one for each place where an arm stops if a zone ahead of it is taken.
import ./arm { Side }
import ./labels { Box, Label, Line, box_around, lay_out }
import ./review { Review }
import ./zone_number { number_at }

// The gun waits at x and y, in millimeters.
pub data Gate { side: Side, pose: Int, x: Int, y: Int, names: Text }

fn Gate.place(self) -> Box { box_around(@x, @y, 10, 10) }

// A tag that has no room has no label.
pub data Tag { gate: Gate, label: Label? }

// This strip is in view in any window, and passes between the things that are written in the
// floor's corners.
const area = Box { left: -2380, top: -1300, right: 2380, bottom: 1300 }

// A keyframe is drawn as a circle, and can be picked from a little further away.
pub const circle_radius = 76
pub const handle_radius = 135

// A label's box has a margin round its tag, since two tags that touched would read as one.
pub const margin = 12
pub const padding = 26
const half_height = 62 + margin

// A tag is tried at each distance in turn, and there in each direction. The directions go round a
// square that's `steps` from its middle, corners first, and a positive y is toward the arm's base.
const distances = [150, 280, 440, 620, 820, 1040]
const steps = 4

const directions = Set.of([4, 0, 2, 1, 3].flat_map(along => [
  (steps, along), (-steps, along), (steps, -along), (-steps, -along),
  (along, steps), (-along, steps), (along, -steps), (-along, -steps),
])).keys()

pub fn tags(review: Review) -> List<Tag> {
  gates = gates_of(review)
  spots = Side.all.flat_map(side => review.motion(side).program.keyframes.map(it => it.spot))
  circles = spots.map(spot => box_around(spot.x, spot.y, circle_radius, circle_radius))
  handles = spots.map(spot => box_around(spot.x, spot.y, handle_radius, handle_radius))

  // A tag that covered the place of a later one would leave no way out for its line.
  obstacles = handles + gates.map(gate => gate.place())
  placed = lay_out(gates.map(gate => choices_for(gate, circles)), area, obstacles)
  List.filled_by(gates.size, index => Tag { gate: gates[index], label: placed[index] })
}

// They're in the order of their lowest zones, with Amber's first in a tie.
fn gates_of(review: Review) -> List<Gate> {
  var gates = Map<(Side, Int), Gate>()
  for index, zone in review.waits.zones {
    for side in Side.all {
      pose = zone.stretch(side).gate()
      gun = review.motion(side).samples.get(pose)?.shape.gun else continue
      (x, y) = (gun.x.round().to_int_clamped(), gun.y.round().to_int_clamped())
      edit gate = gates.get_or_insert((side, pose), Gate { side, pose, x, y, names: "" })
      if not gate.names.is_empty() { gate.names += " " }
      gate.names += number_at(index).name()
    }
  }

  gates.values()
}

// A line that passes under a circle can seem to end there, so those come last.
fn choices_for(gate: Gate, circles: [Box]) -> List<Label> {
  elsewhere = circles.filter(circle => not circle.meets(gate.place()))
  half_width =
    margin + padding + gate.names.bytes.sum(letter => if letter == ' ' { 14 } else { 27 })
  distances
    .flat_map(
      distance => directions.map(
        ((across, back)) => label_at(gate, half_width, distance, across, -back * gate.side.facing)
      )
    )
    .sorted_by(label => elsewhere.any(circle => label.crosses(circle)))
}

// The line goes on through the margin, and far enough to meet a rounded corner.
fn label_at(gate: Gate, half_width: Int, distance: Int, across: Int, down: Int) -> Label {
  (x, y) = (gate.x + across * distance / steps, gate.y + down * distance / steps)
  (middle_x, middle_y) = (x + across * half_width / steps, y + down * half_height / steps)
  (to_x, to_y) = (x + across * 2 * margin / steps, y + down * 2 * margin / steps)
  Label {
    box: box_around(middle_x, middle_y, half_width, half_height),
    line: Line { from_x: gate.x, from_y: gate.y, to_x, to_y },
  }
}
