// Points and line segments on the shop floor, in millimeters, with y pointing down the screen.

pub data Point { x: F64, y: F64 }
pub Point is vector

pub data Segment { from: Point, to: Point }

// The point that's `length` from the origin, at `angle` radians clockwise from the x axis.
pub fn polar(length: F64, angle: F64) -> Point {
  Point { x: length * angle.cos(), y: length * angle.sin() }
}

pub fn Point.length(self) -> F64 { dot(self, self).sqrt() }
pub fn Point.angle(self) -> F64 { @y.atan2(@x) }
pub fn Point.distance_to(self, other: Point) -> F64 { (other - self).length() }

pub fn Point.toward(self, other: Point, fraction: F64) -> Point { self + (other - self) * fraction }

// The shortest distance between two segments. Unless they cross, it's from one of their four ends.
pub fn Segment.distance_to(self, other: Segment) -> F64 {
  if @straddles(other) and other.straddles(self) { return 0.0 }

  min(
    min(@distance_to_point(other.from), @distance_to_point(other.to)),
    min(other.distance_to_point(@from), other.distance_to_point(@to)),
  )
}

fn Segment.distance_to_point(self, point: Point) -> F64 {
  along = @to - @from
  if dot(along, along) == 0.0 { return @from.distance_to(point) }
  fraction = dot(point - @from, along) / dot(along, along)
  @from.toward(@to, fraction.clamp(0.0, 1.0)).distance_to(point)
}

// Whether this segment's ends are on opposite sides of the line through the other one.
fn Segment.straddles(self, other: Segment) -> Bool {
  along = other.to - other.from
  cross(along, @from - other.from) * cross(along, @to - other.from) < 0.0
}

fn dot(a: Point, b: Point) -> F64 { a.x * b.x + a.y * b.y }
fn cross(a: Point, b: Point) -> F64 { a.x * b.y - a.y * b.x }
