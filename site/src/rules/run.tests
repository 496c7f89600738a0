import ./arm { Side }
import ./helpers { route, taught, zone }
import ./waits { check }
import ./zones { Zone }

// Gives the pose of each arm at each tick, as a row of digits.
fn film(amber: Str, blue: Str, zones: List<Zone>, delays: [Delay]) -> (Text, Text) {
  (amber_route, blue_route) = if amber.has('|') {
    (taught(amber), taught(blue))
  } else {
    (route(amber), route(blue))
  }

  waits = Waits { amber: amber_route, blue: blue_route, zones }
  :accepted(interlock) = check(waits) else panic("the waits were rejected")
  frames = run(interlock, delays)
  (frames.map(at => "{at.amber}").join(""), frames.map(at => "{at.blue}").join(""))
}

fn delay(side: Side, at: Size, length: Int) -> Delay { Delay { id: 0, side, at, length } }

test "arms that miss each other don't wait" {
  expect film(".....", "......", [zone((1, 2), (4, 5))], []) == ("0123455", "0123456")
}

test "an arm waits at the gate until a late one has left the zone" {
  expect film(".....", "......", [zone((1, 2), (4, 5))], [delay(:amber, 2, 3)])
    == ("0122223455", "0123333456")
}

test "an arm that's late for a zone lets the other go first" {
  expect film(".....", "......", [zone((1, 2), (4, 5))], [delay(:amber, 0, 4)])
    == ("000000012345", "012345666666")
}

test "Amber goes first if both come to a zone together" {
  expect film("....", "....", [zone((2, 3), (2, 3))], []) == ("01234444", "01111234")
}

test "a delay in a weld holds up its start" {
  expect film(".www.", "..", [], [delay(:amber, 3, 2)]).0 == "01112345"
}

test "delays in the same place add up, and one past the end still counts" {
  expect film("..", "...", [], [delay(:blue, 1, 1), delay(:blue, 1, 2), delay(:blue, 99, 1)]).1
    == "01111223"
}

test "an arm that stops only at keyframes serves a delay at the last place where it may stand" {
  poses = [1, 2, 5, 6, 7, 8, 99].map(at => film("..|ww|ww|..", ".", [], [delay(:amber, at, 2)]).0)
  expect poses == [
    "00012345678", "01222345678", "01222345678", "01234566678", "01234566678", "01234566678",
    "01234566678",
  ]
}
