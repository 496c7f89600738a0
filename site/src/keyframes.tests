import json
import test_tabs { BrowserTab, css, open_tab }
import ./helpers { open_example, point_on, tips }
import ./rules/arm { Spot }
import ./rules/plan { Cell, Plan }

with test_tabs

// Puts the pointer on the floor, at a place in millimeters from the middle of the car.
fn point_on_floor(tab: BrowserTab, x: F64, y: F64) {
  box = tab.bounding_box(css("#floor"))
  pixels = min(box.width / 4800.0, box.height / 4200.0)
  tab.point_at(css("#floor"), box.width / 2.0 + x * pixels, box.height / 2.0 + y * pixels)
}

fn saved_cell(tab: BrowserTab) -> Cell {
  json.decode<Plan>(tab.stored(:local, "plan") else "").cell
}

fn is_near(spot: Spot, x: Int, y: Int) -> Bool {
  (spot.x - x).abs() <= 20 and (spot.y - y).abs() <= 20
}

test "clicking a keyframe poses the arm there, and changes nothing" {
  tab = open_tab("/")
  tab.click(css("#handle-amber-2"))
  expect tab.texts(css(".clock")) == ["6.0 s of 13.5 s"] and tab.is_disabled("Undo")
}

test "dragging a keyframe out of the other arm's way takes its zone away" {
  tab = open_tab("/")
  point_on_floor(tab, -1100.0, 0.0)
  tab.pointer_down()
  point_on_floor(tab, -1300.0, -300.0)
  point_on_floor(tab, -1600.0, -800.0)
  expect tab.count(css(".shared")) == 1
  tab.pointer_up()
  expect is_near(saved_cell(tab).amber.keyframes[1].spot, -1600, -800)
  expect tab.count(css(".waiting")) == 0
  tab.click("Undo")
  expect tab.count(css(".shared")) == 2 and tab.is_disabled("Undo")
}

test "a keyframe stops at the edge of its arm's reach" {
  tab = open_tab("/")
  point_on_floor(tab, -350.0, 800.0)
  tab.pointer_down()
  point_on_floor(tab, 0.0, -1900.0)
  tab.pointer_up()
  expect is_near(saved_cell(tab).blue.keyframes[2].spot, 0, -650)
}

test "double-clicking the floor adds a keyframe, but double-clicking a keyframe doesn't" {
  tab = open_tab("/")
  open_example(tab, "Empty cell")
  tab.double_click(css("#floor"))
  expect saved_cell(tab).amber.keyframes.size == 2
    and is_near(saved_cell(tab).amber.keyframes[0].spot, 0, 0)
  tab.double_click(css("#handle-amber-0"))
  expect saved_cell(tab).amber.keyframes.size == 2
}

test "dragging a keyframe along its track changes how long its move takes" {
  tab = open_tab("/")
  point_on(tab, "#track-blue .bars", 3.5)
  tab.pointer_down()
  point_on(tab, "#track-blue .bars", 4.2)
  tab.pointer_up()
  expect saved_cell(tab).blue.keyframes[2].travel == 17
  expect tips(tab, "#track-blue .welding")[1] == "Welding from 4.2 s to 4.8 s"
  tab.pointer_down()
  point_on(tab, "#track-blue .bars", 0.1)
  tab.pointer_up()
  expect saved_cell(tab).blue.keyframes[2].travel == 3
}
