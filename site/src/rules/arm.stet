// The two arms: where they stand, what they can reach, and how far apart they are.
import json { Json }
import math { pi }
import ./geometry { Point, Segment, polar }

// The arms face each other across the car. `facing` is the way that y runs in front of each.
pub table Side | label: Str | facing: Int {
  amber        | "Amber"    | 1
  blue         | "Blue"     | -1
}

pub Side is Json

// The way that an elbow sticks out, as the arm itself would see it.
pub type Elbow = left | right
pub Elbow is Json

// Each arm is two links of this length, with round ends. The gun is the end of the second.
pub const link_length = 1200.0
pub const link_radius = 100.0

const base_offset = 1700
pub const longest_reach = 2350
pub const shortest_reach = 650

pub fn Side.other(self) -> Side {
  if self == :amber { :blue } else { :amber }
}

pub fn Side.base(self) -> Point { Point { x: 0.0, y: F64(-base_offset * @facing) } }

// A place for a gun, in whole millimeters from the middle of the car.
pub data Spot { x: Coordinate, y: Coordinate }
pub Spot is Json
pub type Coordinate = Int where -10_000 <= it <= 10_000

pub fn Spot.point(self) -> Point { Point { x: F64(@x), y: F64(@y) } }

// A gun stays in front of its base. That area is convex, so a straight seam between two spots in it
// never leaves it, and never passes over the shoulder.
pub fn Side.can_reach(self, spot: Spot) -> Bool {
  ahead = spot.y * @facing + base_offset
  ahead >= shortest_reach and spot.x * spot.x + ahead * ahead <= longest_reach * longest_reach
}

// The spot within reach that's at this point, or else at the edge on the way to it.
pub fn Side.spot_near(self, point: Point) -> Spot {
  (nearest, farthest) = (F64(shortest_reach), F64(longest_reach))
  wanted = Point { x: point.x, y: max((point.y - @base().y) * F64(@facing), nearest) }
  ahead = max(wanted.y * min(farthest / wanted.length(), 1.0), nearest).round()
  widest = (farthest * farthest - ahead * ahead).sqrt().floor()
  Spot {
    x: wanted.x.clamp(-widest, widest).round().to_int_clamped(),
    y: (ahead.to_int_clamped() - base_offset) * @facing,
  }
}

// The direction of each link, in radians clockwise from the x axis.
pub data Pose { upper_arm: F64, forearm: F64 }

// The pose that puts the gun at a point. The links are equally long, so they bend equally far to
// either side of the line from the base to the gun.
pub fn Side.pose_at(self, gun: Point, elbow: Elbow) -> Pose {
  line = gun - @base()
  bend = min(line.length() / (2.0 * link_length), 1.0).acos()
  turn = if elbow == :right { bend } else { -bend }
  Pose { upper_arm: line.angle() + turn, forearm: line.angle() - turn }
}

pub fn Pose.toward(self, other: Pose, fraction: F64) -> Pose {
  Pose {
    upper_arm: @upper_arm + (other.upper_arm - @upper_arm) * fraction,
    forearm: @forearm + (other.forearm - @forearm) * fraction,
  }
}

// No part of the arm travels further than this as it turns from this pose to the other.
pub fn Pose.travel_to(self, other: Pose) -> F64 {
  ((other.upper_arm - @upper_arm).abs() + (other.forearm - @forearm).abs()) * link_length
}

// The angles that the robot's pendant would show, in degrees from straight ahead.
pub fn Pose.shoulder_degrees(self, side: Side) -> F64 {
  (@upper_arm - F64(side.facing) * pi / 2.0).to_degrees()
}

pub fn Pose.elbow_degrees(self) -> F64 { (@forearm - @upper_arm).to_degrees() }

// Where an arm's joints are on the floor.
pub data Shape { base: Point, elbow: Point, gun: Point }

pub fn Side.shape(self, pose: Pose) -> Shape {
  elbow = @base() + polar(link_length, pose.upper_arm)
  Shape { base: @base(), elbow, gun: elbow + polar(link_length, pose.forearm) }
}

// The air between two arms. They touch if it's zero or less.
pub fn Shape.gap_to(self, other: Shape) -> F64 {
  min(other.distance_to(@upper_arm()), other.distance_to(@forearm())) - 2.0 * link_radius
}

fn Shape.distance_to(self, link: Segment) -> F64 {
  min(@upper_arm().distance_to(link), @forearm().distance_to(link))
}

fn Shape.upper_arm(self) -> Segment { Segment { from: @base, to: @elbow } }
fn Shape.forearm(self) -> Segment { Segment { from: @elbow, to: @gun } }
