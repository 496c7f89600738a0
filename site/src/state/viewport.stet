// The part of the floor that's in view, and how the pointer maps onto it.
import page
import ../rules/geometry { Point }

// At least this much is in view, in millimeters, with the car in the middle.
const width = 4800.0
const height = 4200.0
pub const view_box = "{-width / 2.0} {-height / 2.0} {width} {height}"

// The place on the floor that's at these pixels from the window's top left corner.
pub fn point_at(pixels: Point) -> Point {
  floor = page.rect("#floor") else return Point { x: 0.0, y: 0.0 }
  middle = Point { x: floor.x + floor.width / 2.0, y: floor.y + floor.height / 2.0 }
  (pixels - middle) * max(width / floor.width, height / floor.height)
}

pub fn place_of(pointer: PointerEvent) -> Point {
  Point { x: pointer.client_x, y: pointer.client_y }
}
