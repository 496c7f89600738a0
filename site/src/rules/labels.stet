// Finds room for labels on a drawing, whose y points down.

pub data Box { left: Int, top: Int, right: Int, bottom: Int }
pub data Line { from_x: Int, from_y: Int, to_x: Int, to_y: Int }

// A label may have a line that leads to it from the thing that it names.
pub data Label { box: Box, line: Line? = none }

pub fn box_around(x: Int, y: Int, half_width: Int, half_height: Int) -> Box {
  Box { left: x - half_width, top: y - half_height, right: x + half_width, bottom: y + half_height }
}

fn Box.is_inside(self, area: Box) -> Bool {
  area.left <= @left and @right <= area.right and area.top <= @top and @bottom <= area.bottom
}

// Boxes that only touch count too.
pub fn Box.meets(self, other: Box) -> Bool {
  @left <= other.right and other.left <= @right and @top <= other.bottom and other.top <= @bottom
}

// A line misses a box if it stops short of it, or has all four corners on one side.
fn Line.meets(self, box: Box) -> Bool {
  if max(@from_x, @to_x) < box.left or box.right < min(@from_x, @to_x) { return false }
  if max(@from_y, @to_y) < box.top or box.bottom < min(@from_y, @to_y) { return false }
  sides = [
    @side_of(box.left, box.top), @side_of(box.right, box.top),
    @side_of(box.left, box.bottom), @side_of(box.right, box.bottom),
  ]
  sides.any(side => side <= 0) and sides.any(side => side >= 0)
}

fn Line.side_of(self, x: Int, y: Int) -> Int {
  (@to_x - @from_x) * (y - @from_y) - (@to_y - @from_y) * (x - @from_x)
}

pub fn Label.crosses(self, box: Box) -> Bool { @line is some(line) and line.meets(box) }

fn Label.is_clear_of(self, other: Label) -> Bool {
  not @box.meets(other.box) and not @crosses(other.box) and not other.crosses(@box)
}

fn has_room(label: Label, area: Box, obstacles: [Box], others: [Label?]) -> Bool {
  label.box.is_inside(area)
    and not obstacles.any(obstacle => label.box.meets(obstacle))
    and others.all(other => other is not some(placed) or label.is_clear_of(placed))
}

spec fn Box.has(self, x: Int, y: Int) -> Bool { @left <= x <= @right and @top <= y <= @bottom }

// Each label in turn takes the first of its choices that has room, or else is left out.
pub fn lay_out(choices: [List<Label>], area: Box, obstacles: [Box]) -> List<Label?> {
  claim result.size == choices.size
  claim every index, placed in result {
    if placed is some(label) {
      choices[index].has(label) and has_room(label, area, obstacles, result[..index])
    } else {
      every choice in choices[index] { not has_room(choice, area, obstacles, result[..index]) }
    }
  }

  // This is the harm, stated point by point. No part of a label is cut off, or shared with an
  // obstacle or another label.
  claim every index, placed in result {
    every x: Int, y: Int {
      if placed is some(label) and label.box.has(x, y) {
        area.has(x, y)
          and every obstacle in obstacles { not obstacle.has(x, y) }
          and every earlier in result[..index] { earlier is not some(it) or not it.box.has(x, y) }
      }
    }
  }

  var placed = List<Label?>()
  for labels in choices {
    placed.push(labels.first_where(label => has_room(label, area, obstacles, placed)))
  }

  placed
}
