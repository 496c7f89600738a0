// The warning that an edit may have left a choice on another space.
import test_tabs { BrowserTab, css, open_tab, wait }
import ./busy_plans { plan_b }
import ./helpers { open_with, saved_plan }
import ./rules/delay { Delay }
import ./rules/plan { Plan }
import ./rules/review { Review }

with test_tabs

const switch = "Stop only at keyframes"
const warning = "The zones may have new numbers. Check who goes first."

fn warnings(tab: BrowserTab) -> Int { tab.count(css(".toast"), showing: warning) }
fn total(tab: BrowserTab) -> Text { tab.texts(css(".total")).join("") }
fn zone_count(plan: Plan) -> Int { Review(plan.cell).waits.zones.size }

test "flipping the switch warns if she has made a choice, though there are as many zones" {
  tab = open_with(Plan { ..plan_b(), delays: [Delay { id: 1, side: :amber, at: 0, length: 20 }] })
  tab.type("Goes first in Z2", "Amber")
  expect zone_count(saved_plan(tab)) == 5 and total(tab) == "9.4 s" and warnings(tab) == 0
  tab.click(switch)
  expect zone_count(saved_plan(tab)) == 5 and total(tab) == "8.8 s" and warnings(tab) == 1
  expect tab.value("Goes first in Z2") == "amber"
  wait(10s)
  tab.click("Undo")
  expect total(tab) == "9.4 s" and warnings(tab) == 0
  tab.type("Goes first in Z2", "Either")
  tab.click(switch)
  expect warnings(tab) == 0
}

// The slider's thumb is 16 pixels wide.
fn point_at_clearance(tab: BrowserTab, millimeters: F64) {
  box = tab.bounding_box("Clearance")
  tab.point_at("Clearance", 8.0 + (box.width - 16.0) * millimeters / 400.0, box.height / 2.0)
}

test "a drag that changes how many zones there are warns once, when it's let go" {
  tab = open_tab("/")
  tab.type("Goes first in Z1", "Blue")
  tab.type("Clearance", "110")
  expect zone_count(saved_plan(tab)) == 2 and total(tab) == "16.3 s" and warnings(tab) == 0
  point_at_clearance(tab, 110.0)
  tab.pointer_down()
  for millimeters in [150.0, 190.0, 180.0] { point_at_clearance(tab, millimeters) }
  expect tab.value("Clearance") == "180" and warnings(tab) == 0
  tab.pointer_up()
  expect zone_count(saved_plan(tab)) == 4 and total(tab) == "16.5 s" and warnings(tab) == 1
}
