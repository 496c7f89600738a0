// The plans that the tests share, and what the rules make of them with no page.
import random
import ./robot_text { robot_text }
import ./rules/arm { Side, Spot }
import ./rules/delay { Delay }
import ./rules/geometry { Point }
import ./rules/listing { listing_for }
import ./rules/plan { Cell, Plan }
import ./rules/program { Keyframe, Program }
import ./rules/review { Review }

fn move(x: Int, y: Int) -> Keyframe { Keyframe { spot: Spot { x, y }, travel: 10 } }
fn seam(x: Int, y: Int) -> Keyframe { Keyframe { ..move(x, y), travel: 20, is_seam: true } }
fn spot(x: Int, y: Int) -> Keyframe { Keyframe { ..move(x, y), spot_weld: 6 } }

fn and_home(side: Side, keyframes: [Keyframe]) -> Program {
  Program { elbow: :right, keyframes: keyframes + [move(0, -1050 * side.facing)] }
}

fn plan(amber: [Keyframe], blue: [Keyframe]) -> Plan {
  Plan { cell: Cell { amber: and_home(:amber, amber), blue: and_home(:blue, blue) } }
}

// Amber takes three of the four zones together.
pub fn three_together() -> Plan {
  plan(
    [move(1200, 0), seam(900, -600), seam(0, -300)],
    [move(-900, -300), move(0, 0), seam(-1200, 300)],
  )
}

// Amber waits for four of the five zones close to its second keyframe.
pub fn close_waits() -> Plan {
  plan(
    [spot(-600, -400), spot(0, -800), spot(-600, -500)],
    [spot(0, -100), spot(-1200, 400), spot(900, 300)],
  )
}

// Amber takes all the zones together, and there's one for each time that Blue comes in.
pub fn twelve_together() -> Plan {
  plan(
    [move(0, -800), seam(0, -100), seam(0, -800)],
    List.filled_by(24, index => move(0, if index % 2 == 0 { 100 } else { 800 })),
  )
}

// This is only rejected if the arms stop only at keyframes.
pub fn rejected_with_switch() -> Plan { plan([seam(-1200, 300)], [move(-600, 0), move(900, -300)]) }

// This is only accepted if they do.
pub fn accepted_with_switch() -> Plan {
  plan([move(0, 600), seam(300, -300)], [seam(1200, 0), seam(-900, -300)])
}

// Blue's path runs through Amber's home.
pub fn amber_starts_inside() -> Plan {
  amber = Program {
    elbow: :right,
    keyframes: [move(-100, -750), Keyframe { ..move(-300, 550), travel: 4 }],
  }

  Plan { cell: Cell { amber, blue: and_home(:blue, [seam(-400, 650), move(-100, -150)]) } }
}

pub fn switched_on(plan: Plan) -> Plan {
  Plan { ..plan, cell: Cell { ..plan.cell, stops_only_at_keyframes: true } }
}

// Each arm waits at the very edge of its reach, before a seam to the middle.
fn from_the_corners() -> Plan {
  plan([move(2250, -1050), seam(0, 0)], [move(-2250, 1050), seam(0, 0)])
}

// Each arm has this many spot welds, anywhere on the car that it can reach.
pub fn scattered(welds: Int, seed: u64) -> Plan {
  var rng = random.new(seed)
  programs = Side.all.map(side => List.filled_by(welds, _ => {
    at = side.spot_near(Point { x: F64(rng.below(4200) - 2100), y: F64(rng.below(1800) - 900) })
    spot(at.x, at.y)
  }))

  plan(programs[0], programs[1])
}

// Thirty keyframes and a full minute, which go in to the middle of the car and out again.
pub fn zigzag(side: Side) -> Program {
  keyframes = List.filled_by(30, index => Keyframe {
    spot: Spot {
      x: if index == 29 { 0 } else { -1400 + 95 * index },
      y: if index % 2 == 0 { 0 } else { -1050 * side.facing },
    },
    travel: 14,
    spot_weld: 6,
  })

  Program { elbow: :right, keyframes }
}

pub fn longest_plan() -> Plan {
  Plan { cell: Cell { amber: zigzag(:amber), blue: zigzag(:blue) } }
}

// These crowd the table, the floor, the timeline and the map, with from a few zones to over a
// hundred.
pub fn busy_plans() -> List<Plan> {
  [
    from_the_corners(), three_together(), close_waits(), twelve_together(), scattered(14, 0),
    scattered(14, 11), longest_plan(), switched_on(scattered(14, 0)),
  ]
}

// Any mix of moves, seams and spot welds over the car, with a few delays.
pub fn mixed_plan(seed: Int) -> Plan {
  var rng = random.new(seed)
  programs = Side.all.map(side => {
    count = rng.between(2, 6)
    keyframes = List.filled_by(count, index => {
      ahead = if index == count - 1 { rng.below(500) } else { rng.below(1400) }
      at = Point { x: F64(rng.between(-1500, 1500)), y: F64((ahead - 1050) * side.facing) }
      Keyframe {
        spot: side.spot_near(at),
        travel: rng.between(6, 20),
        is_seam: rng.chance(0.3),
        spot_weld: if rng.chance(0.4) { rng.between(1, 8) } else { 0 },
      }
    })

    Program { elbow: if rng.chance(0.7) { :right } else { :left }, keyframes }
  })

  delays = List.filled_by(rng.below(4), id => Delay {
    id,
    side: Side.all[rng.below(2)],
    at: rng.below(90),
    length: rng.between(1, 40),
  })

  cell = Cell {
    amber: programs[0],
    blue: programs[1],
    clearance: rng.below(200),
    joins_tangled_zones: rng.chance(0.5),
  }

  Plan { cell, delays }
}

pub fn zones_found(plan: Plan) -> Int { Review(plan.cell).waits.zones.size }

// What programs.txt has for this cell, which is nothing if there are no programs.
pub fn file_for(cell: Cell) -> Text {
  review = Review(cell)
  Side.all.filter_map(side => listing_for(review, side)).map(robot_text).join("")
}

pub const close_waits_file = """
  ARM Amber right 0 -1050
  START
  TAKE Z1 Z2
  MOVE 1 -600 -400 1.0
  SPOT 0.6
  MOVE 2 0 -800 1.0
  GIVE Z1 Z2
  SPOT 0.6
  TAKE Z3 Z4
  MOVE 3 -600 -500 1.0
  GIVE Z3
  TAKE Z5
  SPOT 0.6
  GIVE Z4
  MOVE H 0 -1050 1.0
  GIVE Z5
  END
  ARM Blue right 0 1050
  START
  MOVE 1 0 -100 1.0
  SPOT 0.6
  TAKE Z1 Z3
  MOVE 2 -1200 400 1.0
  GIVE Z1 Z3
  SPOT 0.6
  TAKE Z2 Z4 Z5
  MOVE 3 900 300 1.0
  GIVE Z2 Z4 Z5
  SPOT 0.6
  MOVE H 0 1050 1.0
  END

  """

pub const accepted_with_switch_file = """
  ARM Amber right 0 -1050
  START
  TAKE Z1 Z2
  MOVE 1 0 600 1.0
  SEAM 2 300 -300 2.0
  GIVE Z1
  MOVE H 0 -1050 1.0
  GIVE Z2
  END
  ARM Blue right 0 1050
  START Z1
  TAKE Z2
  SEAM 1 1200 0 2.0
  GIVE Z1
  SEAM 2 -900 -300 2.0
  MOVE H 0 1050 1.0
  GIVE Z2
  END

  """
