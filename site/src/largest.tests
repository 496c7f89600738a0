import test_tabs { css, wait }
import ./helpers { download_button, open_with, saved_plan, scroll_to_table }
import ./plans { longest_plan, switched_on, zigzag }
import ./rules/arm { Side }
import ./rules/delay { Delay }
import ./rules/plan { Cell, Plan }
import ./rules/zone_number { number_at }

with test_tabs

test "the largest plan can be edited and played" {
  set_time_limit(120s)
  delays = List.filled_by(12, id => Delay { id, side: Side.all[id % 2], at: id * 45, length: 80 })
  tab = open_with(Plan {
    cell: Cell { amber: zigzag(:amber), blue: zigzag(:blue), joins_tangled_zones: true },
    delays,
  })

  expect tab.texts(css(".figures dd"))[0] == "60.0 s"
  tab.click("Keyframe 3")
  tab.type("Travel", "13")
  expect tab.texts(css(".keyframe small"))[2] == "1.9 s"
  tab.click("Amber's delay at 0.0 s")
  tab.type("Lasts", "70")
  expect tab.count(css(".cost")) == 1
  tab.click("Play")
  wait(1s)
  expect tab.is_visible("Pause")
}

test "the largest plan's programs are shown and downloaded whole" {
  set_time_limit(120s)
  var plan = switched_on(longest_plan())
  plan.cell.joins_tangled_zones = true
  tab = open_with(plan)
  tab.resize(390, 844)
  tab.click("Robot programs")
  tab.click(download_button)
  lines = tab.downloads()[0].text().lines().map(line => Text(line))
  expect lines.count(line => line.starts_with("MOVE")) == 60
    and lines.count(line => line == "SPOT 0.6") == 60
  expect tab.texts(css(".listing > :not(h3)")).join(" ") == lines.join(" ")
}

test "the largest plan runs with a choice for every zone, and is rejected for one that's changed" {
  set_time_limit(120s)
  var plan = longest_plan()
  plan.cell.goes_first = Map.of(List.filled_by(114, number_at), zone => (zone, Side.amber))
  tab = open_with(plan)
  expect tab.is_visible("Safe for any delay")
  scroll_to_table(tab)
  tab.type("Goes first in Z2", "Blue")
  expect tab.is_visible("Let either go first in zone 2")
}

test "a finger drags a keyframe of the largest plan" {
  set_time_limit(120s)
  tab = open_with(longest_plan())
  tab.resize(390, 844)
  (floor, home) = (css("#floor"), css("#handle-amber-29"))
  (frame, box) = (tab.bounding_box(floor), tab.bounding_box(home))
  (x, y) = (box.x + box.width / 2.0 - frame.x, box.y + box.height / 2.0 - frame.y)
  tab.finger_down(floor, x, y)
  tab.finger_move(floor, x + 30.0, y)
  tab.finger_up()
  var wanted = longest_plan()
  wanted.cell.amber.keyframes[29].spot.x += 390
  expect saved_plan(tab) == wanted and tab.bounding_box(floor) == frame
}
