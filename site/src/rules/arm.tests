test "a pose puts the gun where it was asked for" (side: Side, elbow: Elbow, wanted: Spot) {
  spot = side.spot_near(wanted.point())
  expect side.can_reach(spot)
  if side.can_reach(wanted) { expect spot == wanted }
  expect side.shape(side.pose_at(spot.point(), elbow)).gun.distance_to(spot.point()) < 0.001
}

test "a point out of reach gives the edge on the way to it" {
  expect Side.amber.spot_near(Point { x: 0.0, y: 5000.0 }) == Spot { x: 0, y: 650 }
  expect Side.amber.spot_near(Point { x: 300.0, y: -4000.0 }) == Spot { x: 300, y: -1050 }
  expect Side.blue.spot_near(Point { x: 3000.0, y: -2300.0 }) == Spot { x: 1410, y: -180 }
}

test "a gun one link away makes a triangle with equal sides" {
  pose = Side.amber.pose_at(Point { x: 0.0, y: -500.0 }, :right)
  expect pose.shoulder_degrees(:amber).is_near(60.0, 0.001)
  expect pose.elbow_degrees().is_near(-120.0, 0.001)

  // Amber faces down the screen, so its right is the screen's left.
  expect Side.amber.shape(pose).elbow.x < 0.0
}

test "the gap is between the arms' surfaces" {
  amber = Side.amber.shape(Side.amber.pose_at(Point { x: 0.0, y: -250.0 }, :left))
  apart = Side.blue.shape(Side.blue.pose_at(Point { x: 0.0, y: 250.0 }, :left))
  expect amber.gap_to(apart).is_near(300.0, 0.001)
}

test "links that cross collide, though the guns are far apart" {
  amber = Side.amber.shape(Side.amber.pose_at(Point { x: 600.0, y: 500.0 }, :right))
  blue = Side.blue.shape(Side.blue.pose_at(Point { x: 600.0, y: -500.0 }, :left))
  expect amber.gap_to(blue) == -200.0
}

test "a gun can be too near the other arm's upper link, while the forearms are far apart" {
  straight = Shape {
    base: Point { x: 0.0, y: 0.0 },
    elbow: Point { x: 1200.0, y: 0.0 },
    gun: Point { x: 2400.0, y: 0.0 },
  }

  poking = Shape {
    base: Point { x: 300.0, y: 2650.0 },
    elbow: Point { x: 300.0, y: 1450.0 },
    gun: Point { x: 300.0, y: 250.0 },
  }

  expect straight.gap_to(poking) == 50.0 and poking.gap_to(straight) == 50.0
}

test "the gap agrees with a search along all four links" (
  amber_gun: Spot,
  blue_gun: Spot,
  amber_elbow: Elbow,
  blue_elbow: Elbow,
) {
  amber = reaching_for(:amber, amber_gun, amber_elbow)
  blue = reaching_for(:blue, blue_gun, blue_elbow)
  others = points_along(blue)
  var nearest = F64.infinity()
  for here in points_along(amber) {
    for there in others { nearest = min(nearest, here.distance_to(there)) }
  }

  // The points are 20 mm apart, and each arm is 100 mm thick on either side of them.
  expect nearest - 220.0 <= amber.gap_to(blue) <= nearest - 199.999
}

fn reaching_for(side: Side, wanted: Spot, elbow: Elbow) -> Shape {
  side.shape(side.pose_at(side.spot_near(wanted.point()).point(), elbow))
}

fn points_along(shape: Shape) -> List<Point> {
  List.filled_by(61, i => shape.base.toward(shape.elbow, F64(i) / 60.0))
    + List.filled_by(61, i => shape.elbow.toward(shape.gun, F64(i) / 60.0))
}
