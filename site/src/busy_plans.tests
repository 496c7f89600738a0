// Plans whose zones crowd the table, the floor, the timeline and the map.
import random
import ./rules/arm { Side, Spot }
import ./rules/geometry { Point }
import ./rules/plan { Cell, Plan }
import ./rules/program { Keyframe, Program }

fn move(x: Int, y: Int) -> Keyframe { Keyframe { spot: Spot { x, y }, travel: 10 } }
fn seam(x: Int, y: Int) -> Keyframe { Keyframe { ..move(x, y), travel: 20, is_seam: true } }
fn spot(x: Int, y: Int) -> Keyframe { Keyframe { ..move(x, y), spot_weld: 6 } }

fn and_home(side: Side, keyframes: [Keyframe]) -> Program {
  Program { elbow: :right, keyframes: keyframes + [move(0, -1050 * side.facing)] }
}

fn plan(amber: [Keyframe], blue: [Keyframe]) -> Plan {
  Plan { cell: Cell { amber: and_home(:amber, amber), blue: and_home(:blue, blue) } }
}

// Amber takes three of the four zones together.
pub fn plan_a() -> Plan {
  plan(
    [move(1200, 0), seam(900, -600), seam(0, -300)],
    [move(-900, -300), move(0, 0), seam(-1200, 300)],
  )
}

// Amber waits for four of the five zones close to its second keyframe.
pub fn plan_b() -> Plan {
  plan(
    [spot(-600, -400), spot(0, -800), spot(-600, -500)],
    [spot(0, -100), spot(-1200, 400), spot(900, 300)],
  )
}

// Amber takes all the zones together, and there's one for each time that Blue comes in.
pub fn plan_c() -> Plan {
  plan(
    [move(0, -800), seam(0, -100), seam(0, -800)],
    List.filled_by(24, index => move(0, if index % 2 == 0 { 100 } else { 800 })),
  )
}

// This is only rejected if the arms stop only at keyframes.
pub fn plan_d() -> Plan { plan([seam(-1200, 300)], [move(-600, 0), move(900, -300)]) }

// This is only accepted if they do.
pub fn plan_e() -> Plan {
  plan([move(0, 600), seam(300, -300)], [seam(1200, 0), seam(-900, -300)])
}

pub fn switched_on(plan: Plan) -> Plan {
  Plan { ..plan, cell: Cell { ..plan.cell, stops_only_at_keyframes: true } }
}

// Each arm waits at the very edge of its reach, before a seam to the middle.
fn from_the_corners() -> Plan {
  plan([move(2250, -1050), seam(0, 0)], [move(-2250, 1050), seam(0, 0)])
}

// Each arm has this many spot welds, anywhere on the car that it can reach.
pub fn scattered(welds: Int, seed: u64) -> Plan {
  var rng = random.new(seed)
  programs = Side.all.map(side => List.filled_by(welds, _ => {
    at = side.spot_near(Point { x: F64(rng.below(4200) - 2100), y: F64(rng.below(1800) - 900) })
    spot(at.x, at.y)
  }))

  plan(programs[0], programs[1])
}

// Thirty keyframes and a full minute, which go in to the middle of the car and out again.
pub fn zigzag(side: Side) -> Program {
  keyframes = List.filled_by(30, index => Keyframe {
    spot: Spot {
      x: if index == 29 { 0 } else { -1400 + 95 * index },
      y: if index % 2 == 0 { 0 } else { -1050 * side.facing },
    },
    travel: 14,
    spot_weld: 6,
  })

  Program { elbow: :right, keyframes }
}

pub fn longest_plan() -> Plan {
  Plan { cell: Cell { amber: zigzag(:amber), blue: zigzag(:blue) } }
}

// These go from a few zones to over a hundred.
pub fn busy_plans() -> List<Plan> {
  [
    from_the_corners(), plan_a(), plan_b(), plan_c(), scattered(14, 0), scattered(14, 11),
    longest_plan(), switched_on(scattered(14, 0)),
  ]
}

// These are a small phone, a laptop, and a window on each side of each change of layout.
pub const windows: List<(Int, Int)> = [
  (320, 568), (390, 844), (700, 900), (799, 600), (800, 600), (1179, 700), (1180, 600), (1440, 900),
]
