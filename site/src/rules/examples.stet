// The plans that come with the page.
import ./arm { Spot }
import ./delay { Delay }
import ./plan { Cell, Plan }
import ./program { Keyframe, Program, Travel }

pub table Example | title: Str         | summary: Str {
  near_miss       | "Near miss"        | "Clean in rehearsal, and a crash if one arm hesitates"
  standoff        | "Sunroof standoff" | "Two seams that could leave both arms waiting"
  crowded         | "Crowded roof"     | "Waits that cost time in every cycle"
  empty           | "Empty cell"       | "Both arms at home, for a plan of your own"
}

pub fn Example.plan(self) -> Plan {
  match self {
    :near_miss => Plan {
      cell: near_miss(),
      delays: [Delay { id: 1, side: :amber, at: 9, length: 25 }],
    }
    :standoff => Plan { cell: standoff() }
    :crowded => Plan { cell: crowded() }
    :empty => Plan { cell: cell([move(0, -1050, 10)], [move(0, 1050, 10)]) }
  }
}

// Each arm welds its half of both roof bows, and they start from opposite ends of the car.
fn near_miss() -> Cell {
  cell(
    [
      move(-1100, -560, 9), seam(-1100, 0, 16), spot(-350, -800, 10),
      move(450, 0, 10), seam(450, -560, 16), spot(950, -800, 8), spot(1550, -700, 8),
      move(0, -1050, 15),
    ],
    [
      move(450, 560, 9), seam(450, 0, 16), spot(-350, 800, 10),
      move(-1100, 0, 10), seam(-1100, 560, 16), spot(-1500, 800, 7), spot(-800, 800, 10),
      move(0, 1050, 14),
    ],
  )
}

// Each arm welds half way round the sunroof without a break, and ends where the other began.
fn standoff() -> Cell {
  cell(
    [
      move(-850, 0, 14), seam(-850, -400, 10), seam(200, -400, 26), seam(200, 0, 10),
      move(0, -1050, 16),
    ],
    [
      move(200, 0, 14), seam(200, 400, 10), seam(-850, 400, 26), seam(-850, 0, 10),
      move(0, 1050, 16),
    ],
  )
}

// Both arms work from the tail to the nose, and keep wanting the middle at the same time.
fn crowded() -> Cell {
  cell(
    [
      spot(-1550, -80, 14), spot(-1200, -800, 9), spot(-700, -80, 10), spot(-300, -800, 9),
      move(450, -560, 9), seam(450, -50, 14), spot(900, -800, 9), spot(1500, -80, 11),
      move(0, -1050, 19),
    ],
    [
      spot(-1550, 80, 19), spot(-1200, 800, 9), spot(-700, 80, 10), spot(-300, 800, 9),
      move(450, 560, 9), seam(450, 50, 14), spot(900, 800, 9), spot(1500, 80, 11),
      move(0, 1050, 19),
    ],
  )
}

fn cell(take amber: List<Keyframe>, take blue: List<Keyframe>) -> Cell {
  Cell {
    amber: Program { elbow: :right, keyframes: amber },
    blue: Program { elbow: :right, keyframes: blue },
  }
}

fn move(x: Int, y: Int, travel: Travel) -> Keyframe { Keyframe { spot: Spot { x, y }, travel } }

fn seam(x: Int, y: Int, travel: Travel) -> Keyframe {
  Keyframe { ..move(x, y, travel), is_seam: true }
}

fn spot(x: Int, y: Int, travel: Travel) -> Keyframe {
  Keyframe { ..move(x, y, travel), spot_weld: 6 }
}
