import ../plans { longest_plan, scattered }

test "a hundred plans with fourteen welds an arm have room for all their tags" {
  set_time_limit(120s)
  review = Review(scattered(14, u64(each(0..100))).cell)
  expect tags(review).all(tag => tag.label is not none)
}

test "with over a hundred zones, the tags of both arms' lowest zones are the ones that are kept" {
  all = tags(Review(longest_plan().cell))
  expect all[..4].map(tag => "{tag.gate.side.label} {tag.gate.names.cut(' ').0}")
    == ["Amber Z1", "Blue Z1", "Blue Z2", "Amber Z3"]
  expect all[..4].all(tag => tag.label is not none) and all.any(tag => tag.label is none)
}

test "a tag's line keeps away from the circle of a keyframe where its arm doesn't wait" {
  gate = Gate { side: :amber, pose: 0, x: 0, y: 0, names: "Z1" }
  (own, other) = (box_around(0, 0, 76, 76), box_around(120, -120, 76, 76))
  expect choices_for(gate, [own])[0].crosses(other)
  expect not choices_for(gate, [own, other])[0].crosses(other)
}
