import ./helpers { Sketch }

test "a plan reads back as it was saved, with every weld, delay and setting" (
  one: Sketch,
  other: Sketch,
  clearance: Clearance,
  joins_tangled_zones: Bool,
  stops_only_at_keyframes: Bool,
  delay: Delay,
) {
  (amber, blue) = (one.program(:amber), other.program(:blue))
  cell = Cell { amber, blue, clearance, joins_tangled_zones, stops_only_at_keyframes }
  plan = Plan { cell, delays: [delay] }
  expect json.try_decode<Plan>(json.encode(plan)) == plan
}
