import test_tabs { css, wait }
import ./busy_plans { zigzag }
import ./helpers { open_with }
import ./rules/arm { Side }
import ./rules/delay { Delay }
import ./rules/plan { Cell, Plan }

with test_tabs

test "the largest plan can be edited and played" {
  set_time_limit(120s)
  delays = List.filled_by(12, id => Delay { id, side: Side.all[id % 2], at: id * 45, length: 80 })
  tab = open_with(Plan {
    cell: Cell { amber: zigzag(:amber), blue: zigzag(:blue), joins_tangled_zones: true },
    delays,
  })

  expect tab.texts(css(".figures dd"))[0] == "60.0 s"
  tab.click("Keyframe 3")
  tab.type("Travel", "13")
  expect tab.texts(css(".keyframe small"))[2] == "1.9 s"
  tab.click("Amber's delay at 0.0 s")
  tab.type("Lasts", "70")
  expect tab.count(css(".cost")) == 1
  tab.click("Play")
  wait(1s)
  expect tab.is_visible("Pause")
}
