import ./examples { Example }
import ./helpers { Sketch }

test "a plan reads back as it was saved, with every weld, delay, choice and setting" (
  one: Sketch,
  other: Sketch,
  clearance: Clearance,
  joins_tangled_zones: Bool,
  stops_only_at_keyframes: Bool,
  goes_first: Choices,
  delay: Delay,
) {
  (amber, blue) = (one.program(:amber), other.program(:blue))
  cell = Cell { amber, blue, clearance, joins_tangled_zones, stops_only_at_keyframes, goes_first }
  plan = Plan { cell, delays: [delay] }
  expect json.try_decode<Plan>(json.encode(plan)) == plan
}

test "choosing Either again gives back the very same plan" {
  plan = Example.crowded.plan()
  chosen = plan.with_choice(2, :blue).with_choice(5, :amber).with_choice(2, :amber)
  expect chosen.cell.goes_first == Map.of_pairs([(2, Side.amber), (5, Side.amber)])
  expect chosen.with_choice(2, none).with_choice(5, none) == plan
}

// The page wrote this text when a zone's number was a plain Int.
test "a choice is saved under its zone's number, even one that no zone could have" {
  text = `{"cell":{"amber":{"elbow":"right","keyframes":[{"spot":{"x":0,"y":-1050},"travel":10,"is_seam":false,"spot_weld":0}]},"blue":{"elbow":"right","keyframes":[{"spot":{"x":0,"y":1050},"travel":10,"is_seam":false,"spot_weld":0}]},"clearance":100,"joins_tangled_zones":false,"stops_only_at_keyframes":false,"goes_first":[[2,"blue"],[0,"amber"],[-7,"amber"]]},"delays":[]}`
  plan = Example.empty.plan().with_choice(2, :blue).with_choice(0, :amber).with_choice(-7, :amber)
  expect json.try_decode<Plan>(text) == plan and json.encode(plan) == text
}
