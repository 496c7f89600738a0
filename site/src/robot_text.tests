import ./plans {
  accepted_with_switch, accepted_with_switch_file, close_waits, close_waits_file, file_for,
  rejected_with_switch, switched_on, three_together,
}
import ./rules/arm { Spot }
import ./rules/examples { Example }
import ./rules/program { Keyframe }

test "zones are given back and taken before a spot weld or after it" {
  expect file_for(switched_on(close_waits()).cell) == close_waits_file
}

test "an arm can start with a zone, and give one back between two seams" {
  expect file_for(switched_on(accepted_with_switch()).cell) == accepted_with_switch_file
}

test "there are no programs with the switch off, or for a rejected plan" {
  expect file_for(three_together().cell) == ""
    and file_for(switched_on(rejected_with_switch()).cell) == ""
}

test "a zone can be taken after the last weld, for the way home" {
  expect file_for(switched_on(Example.crowded.plan()).cell)
    .ends_with("SPOT 0.6\nTAKE Z6\nMOVE H 0 1050 1.9\nGIVE Z6 Z7\nEND\n")
}

test "an arm with nothing to do just moves home" {
  expect file_for(switched_on(Example.empty.plan()).cell)
    .starts_with("ARM Amber right 0 -1050\nSTART\nMOVE H 0 -1050 1.0\nEND\nARM Blue")
}

test "home can be anywhere, and have a seam and a spot weld" {
  var cell = switched_on(Example.empty.plan().with_elbow_flipped(:blue)).cell
  cell.blue.keyframes = [
    Keyframe { spot: Spot { x: -1205, y: 999 }, travel: 3, is_seam: true, spot_weld: 1 },
  ]
  expect file_for(cell)
    .ends_with("ARM Blue left -1205 999\nSTART\nSEAM H -1205 999 0.3\nSPOT 0.1\nEND\n")
}
