// Plans whose zones crowd the table, the floor, the timeline and the map.
import ./rules/arm { Side, Spot }
import ./rules/plan { Cell, Plan }
import ./rules/program { Keyframe, Program }

fn move(x: Int, y: Int) -> Keyframe { Keyframe { spot: Spot { x, y }, travel: 10 } }
fn seam(x: Int, y: Int) -> Keyframe { Keyframe { ..move(x, y), travel: 20, is_seam: true } }
fn spot(x: Int, y: Int) -> Keyframe { Keyframe { ..move(x, y), spot_weld: 6 } }

fn and_home(side: Side, keyframes: [Keyframe]) -> Program {
  Program { elbow: :right, keyframes: keyframes + [move(0, -1050 * side.facing)] }
}

fn plan(amber: [Keyframe], blue: [Keyframe]) -> Plan {
  Plan { cell: Cell { amber: and_home(:amber, amber), blue: and_home(:blue, blue) } }
}

// Amber takes three of the four zones together.
pub fn plan_a() -> Plan {
  plan(
    [move(1200, 0), seam(900, -600), seam(0, -300)],
    [move(-900, -300), move(0, 0), seam(-1200, 300)],
  )
}

// Amber waits for four of the five zones close to its second keyframe.
pub fn plan_b() -> Plan {
  plan(
    [spot(-600, -400), spot(0, -800), spot(-600, -500)],
    [spot(0, -100), spot(-1200, 400), spot(900, 300)],
  )
}

// Amber takes all the zones together, and there's one for each time that Blue comes in.
pub fn plan_c(visits: Int = 12) -> Plan {
  plan(
    [move(0, -800), seam(0, -100), seam(0, -800)],
    List.filled_by(2 * visits, index => move(0, if index % 2 == 0 { 100 } else { 800 })),
  )
}
