import ./busy_plans { plan_a, plan_b, plan_d, plan_e, switched_on }
import ./rules/arm { Side, Spot }
import ./rules/examples { Example }
import ./rules/listing { listing_for }
import ./rules/plan { Cell, Plan }
import ./rules/program { Keyframe }
import ./rules/review { Review }

pub fn file_for(cell: Cell) -> Text {
  review = Review(cell)
  Side.all.filter_map(side => listing_for(review, side)).map(robot_text).join("")
}

pub const plan_b_file = """
  ARM Amber right 0 -1050
  START
  TAKE Z1 Z2
  MOVE 1 -600 -400 1.0
  SPOT 0.6
  MOVE 2 0 -800 1.0
  GIVE Z1 Z2
  SPOT 0.6
  TAKE Z3 Z4
  MOVE 3 -600 -500 1.0
  GIVE Z3
  TAKE Z5
  SPOT 0.6
  GIVE Z4
  MOVE H 0 -1050 1.0
  GIVE Z5
  END
  ARM Blue right 0 1050
  START
  MOVE 1 0 -100 1.0
  SPOT 0.6
  TAKE Z1 Z3
  MOVE 2 -1200 400 1.0
  GIVE Z1 Z3
  SPOT 0.6
  TAKE Z2 Z4 Z5
  MOVE 3 900 300 1.0
  GIVE Z2 Z4 Z5
  SPOT 0.6
  MOVE H 0 1050 1.0
  END

  """

pub const plan_e_file = """
  ARM Amber right 0 -1050
  START
  TAKE Z1 Z2
  MOVE 1 0 600 1.0
  SEAM 2 300 -300 2.0
  GIVE Z1
  MOVE H 0 -1050 1.0
  GIVE Z2
  END
  ARM Blue right 0 1050
  START Z1
  TAKE Z2
  SEAM 1 1200 0 2.0
  GIVE Z1
  SEAM 2 -900 -300 2.0
  MOVE H 0 1050 1.0
  GIVE Z2
  END

  """

test "zones are given back and taken before a spot weld or after it" {
  expect file_for(switched_on(plan_b()).cell) == plan_b_file
}

test "an arm can start with a zone, and give one back between two seams" {
  expect file_for(switched_on(plan_e()).cell) == plan_e_file
}

test "there are no programs with the switch off, or for a rejected plan" {
  expect file_for(plan_a().cell) == "" and file_for(switched_on(plan_d()).cell) == ""
}

test "a zone can be taken after the last weld, for the way home" {
  expect file_for(switched_on(Example.crowded.plan()).cell)
    .ends_with("SPOT 0.6\nTAKE Z6\nMOVE H 0 1050 1.9\nGIVE Z6 Z7\nEND\n")
}

test "an arm with nothing to do just moves home" {
  expect file_for(switched_on(Example.empty.plan()).cell)
    .starts_with("ARM Amber right 0 -1050\nSTART\nMOVE H 0 -1050 1.0\nEND\nARM Blue")
}

test "home can be anywhere, and have a seam and a spot weld" {
  var cell = switched_on(Example.empty.plan().with_elbow_flipped(:blue)).cell
  cell.blue.keyframes = [
    Keyframe { spot: Spot { x: -1205, y: 999 }, travel: 3, is_seam: true, spot_weld: 1 },
  ]
  expect file_for(cell)
    .ends_with("ARM Blue left -1205 999\nSTART\nSEAM H -1205 999 0.3\nSPOT 0.1\nEND\n")
}
