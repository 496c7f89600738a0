// The warning that an edit may have left a choice on another space.
import json
import test_tabs { BrowserTab, css, open_tab, wait }
import ./helpers { open_example, open_with, saved_plan, switch, total, warnings }
import ./plans { close_waits, switched_on, zones_found }
import ./rules/delay { Delay }
import ./rules/examples { Example }
import ./rules/plan { Plan }
import ./rules/zone_number { ZoneNumber }

with test_tabs

test "flipping the switch warns if she has made a choice, though there are as many zones" {
  tab = open_with(Plan {
    ..close_waits(),
    delays: [Delay { id: 1, side: :amber, at: 0, length: 20 }],
  })

  tab.type("Goes first in Z2", "Amber")
  expect zones_found(saved_plan(tab)) == 5 and total(tab) == "9.4 s" and warnings(tab) == 0
  tab.click(switch)
  expect zones_found(saved_plan(tab)) == 5 and total(tab) == "8.8 s" and warnings(tab) == 1
  expect tab.value("Goes first in Z2") == "amber"
  wait(10s)
  tab.click("Undo")
  expect total(tab) == "9.4 s" and warnings(tab) == 0
  tab.type("Goes first in Z2", "Either")
  tab.click(switch)
  expect warnings(tab) == 0
}

test "warnings don't pile up over the switch, and the latest gets its full time" {
  tab = open_with(with_blue_first(:near_miss, 1))
  tab.resize(1440, 900)
  for _ in 0..3 {
    tab.click(switch)
    wait(3s)
    expect warnings(tab) == 1
  }
}

// The slider's thumb is 16 pixels wide.
fn point_at_clearance(tab: BrowserTab, millimeters: F64) {
  box = tab.bounding_box("Clearance")
  tab.point_at("Clearance", 8.0 + (box.width - 16.0) * millimeters / 400.0, box.height / 2.0)
}

test "a drag that changes how many zones there are warns once, when it's let go" {
  tab = open_tab("/")
  tab.type("Goes first in Z1", "Blue")
  tab.type("Clearance", "110")
  expect zones_found(saved_plan(tab)) == 2 and total(tab) == "16.3 s" and warnings(tab) == 0
  point_at_clearance(tab, 110.0)
  tab.pointer_down()
  for millimeters in [150.0, 190.0, 180.0] { point_at_clearance(tab, millimeters) }
  expect tab.value("Clearance") == "180" and warnings(tab) == 0
  tab.pointer_up()
  expect zones_found(saved_plan(tab)) == 4 and total(tab) == "16.5 s" and warnings(tab) == 1
}

// Every way to edit a plan. Joining needs the standoff, and the others are made on the near miss.
type Edit =
  | flip_switch
  | clearance
  | typed_place
  | dragged_place
  | travel
  | spot_weld
  | seam
  | add
  | remove
  | reorder
  | elbow
  | delay
  | choice
  | join

fn make(tab: BrowserTab, change: Edit) {
  tab.click("Keyframe 2")
  match change {
    :flip_switch => tab.click(switch)
    :clearance => tab.type("Clearance", "180")
    :typed_place => {
      tab.type("y in mm", "-900")
      tab.press("enter")
    }
    :dragged_place => tab.drag(css("#handle-amber-1"), css("#handle-amber-2"))
    :travel => tab.type("Travel", "3")
    :spot_weld => tab.type("Spot weld", "10")
    :seam => tab.click("Weld a seam on the way here")
    :add => tab.double_click(css("#floor"))
    :remove => tab.click("Remove the keyframe")
    :reorder => {
      tab.press_in("Move keyframe 2", "space")
      for key in ["down", "space"] { tab.press(key) }
    }
    :elbow => tab.click("Flip elbow")
    :delay => tab.click("Delay Blue at the playhead")
    :choice => tab.type("Goes first in Z1", "Amber")
    :join => tab.click("Join the two zones")
  }
}

fn with_blue_first(example: Example, zone: ZoneNumber) -> Plan {
  example.plan().with_choice(zone, :blue)
}

// Both plans have two zones. So the table shows a choice for Z2 at first, may come to show one for
// Z3, and never shows one for Z99.
test "every edit warns just if it may have moved a choice in the table, and its Undo never does" {
  set_time_limit(120s)
  chosen = ZoneNumber(each(2, 3, 99))
  tab = open_with(with_blue_first(:near_miss, chosen))
  var warned = List<Edit>()
  for change in Edit.all {
    if change == :join {
      tab.store(:unsent, "plan", json.encode(with_blue_first(:standoff, chosen)))
    }

    before = saved_plan(tab)
    make(tab, change)
    after = saved_plan(tab)
    counts = [zones_found(before), zones_found(after)]
    is_due =
      (change == :flip_switch or counts[0] != counts[1]) and counts.any(it => it >= Int(chosen))
    expect after != before and warnings(tab) == if is_due { 1 } else { 0 }
    if is_due { warned.push(change) }
    wait(10s)
    for button in ["Undo", "Redo", "Undo"] { tab.click(button) }
    expect warnings(tab) == 0
  }

  expect warned.is_empty() == (chosen == 99)
}

test "opening a plan gives no warning, here or in another tab" {
  tab = open_with(with_blue_first(:near_miss, 1))
  other = open_tab("/")
  file = json.encode(switched_on(with_blue_first(:crowded, 1)))
  tab.add_file("other.json", "application/json", file.bytes)
  tab.type(css("input[type=file]"), "other.json")
  tab.click("Replace it")
  expect json.encode(saved_plan(tab)) == file
  open_example(tab, "Empty cell")
  expect saved_plan(tab) == Example.empty.plan() and warnings(tab) == 0 and warnings(other) == 0
}

test "a drag that's canceled, or that ends with as many zones as it began with, gives no warning" {
  tab = open_with(with_blue_first(:near_miss, 1))
  point_at_clearance(tab, 100.0)
  tab.pointer_down()
  for millimeters in [180.0, 110.0] { point_at_clearance(tab, millimeters) }
  tab.pointer_up()
  expect saved_plan(tab).cell.clearance == 110 and warnings(tab) == 0
  tab.hover(css("#handle-amber-1"))
  tab.pointer_down()
  tab.point_at(css("#floor"), 100.0, 100.0)
  expect tab.count(css(".shared")) == 1
  tab.press("escape")
  tab.pointer_up()
  expect warnings(tab) == 0
}
