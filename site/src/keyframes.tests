import test_tabs { BrowserTab, css, open_tab, role }
import ./helpers { open_example, open_with, point_on, saved_plan, tips, total, touch_screen }
import ./rules/arm { Spot }
import ./rules/examples { Example }
import ./rules/plan { Cell }
import ./rules/program { Keyframe }

with test_tabs

// Puts the pointer on the floor, at a place in millimeters from the middle of the car.
fn point_on_floor(tab: BrowserTab, x: F64, y: F64) {
  box = tab.bounding_box(css("#floor"))
  pixels = min(box.width / 4800.0, box.height / 4200.0)
  tab.point_at(css("#floor"), box.width / 2.0 + x * pixels, box.height / 2.0 + y * pixels)
}

fn saved_cell(tab: BrowserTab) -> Cell { saved_plan(tab).cell }

fn is_near(spot: Spot, x: Int, y: Int) -> Bool {
  (spot.x - x).abs() <= 20 and (spot.y - y).abs() <= 20
}

test "clicking a keyframe poses the arm there, and changes nothing" {
  tab = open_tab("/")
  tab.click(css("#handle-amber-2"))
  expect tab.texts(css(".clock")) == ["6.0 s of 13.5 s"] and tab.is_disabled("Undo")
}

test "dragging a keyframe out of the other arm's way takes its zone away" {
  tab = open_tab("/")
  point_on_floor(tab, -1100.0, 0.0)
  tab.pointer_down()
  point_on_floor(tab, -1300.0, -300.0)
  point_on_floor(tab, -1600.0, -800.0)
  expect tab.count(css(".shared")) == 1
  tab.pointer_up()
  expect is_near(saved_cell(tab).amber.keyframes[1].spot, -1600, -800)
  expect tab.count(css(".waiting")) == 0
  tab.click("Undo")
  expect tab.count(css(".shared")) == 2 and tab.is_disabled("Undo")
}

test "a keyframe stops at the edge of its arm's reach" {
  tab = open_tab("/")
  point_on_floor(tab, -350.0, 800.0)
  tab.pointer_down()
  point_on_floor(tab, 0.0, -1900.0)
  tab.pointer_up()
  expect is_near(saved_cell(tab).blue.keyframes[2].spot, 0, -650)
}

test "double-clicking the floor adds a keyframe, but double-clicking a keyframe doesn't" {
  tab = open_tab("/")
  open_example(tab, "Empty cell")
  tab.double_click(css("#floor"))
  expect saved_cell(tab).amber.keyframes.size == 2
    and is_near(saved_cell(tab).amber.keyframes[0].spot, 0, 0)
  tab.double_click(css("#handle-amber-0"))
  expect saved_cell(tab).amber.keyframes.size == 2
}

test "dragging a keyframe along its track changes how long its move takes" {
  tab = open_tab("/")
  point_on(tab, "#track-blue .bars", 3.5)
  tab.pointer_down()
  point_on(tab, "#track-blue .bars", 4.2)
  tab.pointer_up()
  expect saved_cell(tab).blue.keyframes[2].travel == 17
  expect tips(tab, "#track-blue .welding")[1] == "Welding from 4.2 s to 4.8 s"
  tab.pointer_down()
  point_on(tab, "#track-blue .bars", 0.1)
  tab.pointer_up()
  expect saved_cell(tab).blue.keyframes[2].travel == 3
}

test "a plan can be built from nothing, with no dragging" {
  tab = open_tab("/")
  open_example(tab, "Empty cell")
  for arm in ["Amber", "Blue"] {
    tab.click(role(:tab, arm))
    tab.click("Add keyframe")
    tab.type("x in mm", "0")
    tab.type("y in mm", "0")
    tab.press("enter")
    tab.type("Travel", "10")
    tab.type("Spot weld", "15")
  }

  expect tab.texts(css(".keyframe")) == ["1 Spot weld 2.5 s", "H Back home 1.0 s"]
  expect tab.texts(css(".joints")) == ["Shoulder 45°, elbow −90°"]
  expect tab.texts(css(".figures dd"))[0] == "3.5 s"
  expect tab.count(css(".shared")) == 1 and tab.count(css("#track-blue .waiting")) == 1
  tab.click("Weld a seam on the way here")
  expect tab.texts(css(".keyframe"))[0] == "1 Seam and spot weld 2.5 s"
  tab.click("Remove the keyframe")
  expect tab.count(css(".shared")) == 0 and tab.is_visible("Things to try")
}

test "a new keyframe goes after the one that's picked, and home stays last and can't be removed" {
  tab = open_tab("/")
  tab.click("Keyframe 2")
  tab.click("Add keyframe")
  expect tab.texts(css(".keyframe span"))[..4] == ["Move", "Seam", "Move", "Spot weld"]
  expect tab.is_visible("Remove the keyframe")
  tab.click("Home")
  expect not tab.is_visible("Remove the keyframe")
  tab.click("Add keyframe")
  expect tab.texts(css(".keyframe span"))[7..] == ["Spot weld", "Move", "Back home"]
  tab.click("Home")
  tab.click("Undo")
  expect tab.is_visible("Things to try")
}

test "a place that's typed is brought within reach, and one that's left blank is ignored" {
  tab = open_tab("/")
  tab.click("Home")
  tab.type("y in mm", "999999999999")
  tab.press("enter")
  expect tab.value("y in mm") == "650"
  tab.type("y in mm", "")
  tab.click("Keyframe 1")
  expect tab.value("y in mm") == "-560" and saved_cell(tab).amber.keyframes[7].spot.y == 650
}

test "a place that's half typed goes to its own keyframe when another is pressed" {
  tab = open_tab("/")
  tab.click("Keyframe 1")
  tab.type("x in mm", "-1200")
  tab.click(css("#handle-amber-6"))
  expect saved_cell(tab).amber.keyframes.map(it => it.spot.x)[..7]
    == [-1200, -1100, -350, 450, 450, 950, 1550]
  expect tab.value("x in mm") == "1550"
}

test "a place that's half typed is kept when a delay is pressed" {
  tab = open_tab("/")
  tab.click("Keyframe 3")
  tab.type("x in mm", "-500")
  tab.click(css(".delayed"))
  expect saved_cell(tab).amber.keyframes[2].spot.x == -500 and tab.is_visible("Amber's delay")
}

type Gesture = click | tap | mouse_drag | finger_drag

fn perform(tab: BrowserTab, gesture: Gesture, target: Str) {
  box = tab.bounding_box(target)
  (x, y) = (box.width / 2.0, box.height / 2.0)
  match gesture {
    :click => tab.click(target)
    :tap => tab.tap(target)
    :mouse_drag => {
      tab.point_at(target, x, y)
      tab.pointer_down()
      tab.point_at(target, x + 30.0, y)
      tab.pointer_up()
    }
    :finger_drag => {
      tab.finger_down(target, x, y)
      tab.finger_move(target, x + 30.0, y)
      tab.finger_up()
    }
  }
}

// Each thing that can be dragged, and the editor's heading once it has been pressed.
const draggable: List<(Text, Text)> = [
  (".delayed", "Amber's delay"),
  (".delayed .grip", "Amber's delay"),
  (".delay-source", "Things to try"),
  ("#handle-amber-6", "Amber: Keyframe 7"),
  ("#handle-blue-5", "Blue: Keyframe 6"),
  (".diamond.picked", "Amber: Keyframe 3"),
  ("#track-blue :nth-child(3 of .diamond)", "Blue: Keyframe 3"),
  (".ruler", "Amber: Keyframe 3"),
]

test "a place that's half typed is kept whatever is pressed or dragged next, by mouse or finger" {
  set_time_limit(120s)
  gesture = each(Gesture.click, :tap, :mouse_drag, :finger_drag)
  tab = touch_screen(1280, 800)
  for (target, heading) in draggable {
    tab.click(role(:tab, "Amber"))
    tab.click("Keyframe 3")
    tab.type("x in mm", "-500")
    perform(tab, gesture, css(target))
    expect tab.texts(css(".editor h2")) == [heading]
    tab.click(css("h1"))
    expect saved_cell(tab).amber.keyframes[2].spot.x == -500
    while tab.is_enabled("Undo") { tab.click("Undo") }
  }
}

test "keyframes can be put in another order, and the elbow flipped" {
  tab = open_tab("/")
  tab.press_in(css(".rows li:nth-child(3) button:not(.keyframe)"), "space")
  for key in ["up", "up", "space"] { tab.press(key) }
  expect tab.texts(css(".keyframe span"))[..3] == ["Spot weld", "Move", "Seam"]
  tab.click("Flip elbow")
  expect saved_cell(tab).amber.elbow == :left and saved_cell(tab).blue.elbow == :right
}

test "a program can't grow past its limits, and the page says so" {
  var plan = Example.empty.plan()
  home = plan.cell.amber.keyframes[0]
  plan.cell.amber.keyframes = List.filled(30, Keyframe { ..home, travel: 20 })
  tab = open_with(plan)
  tab.click("Add keyframe")
  expect tab.is_visible("An arm can have at most 30 keyframes.")
  tab.click("Keyframe 1")
  tab.type("Travel", "21")
  expect tab.value("Travel") == "20" and tab.is_visible("An arm's program can take at most 60.0 s.")
  expect total(tab) == "60.0 s" and tab.is_disabled("Undo")
}

// The timeline is 60 seconds across, and Amber's program takes 59.
test "a drag that goes past the limit keeps the last time that fitted, and says why when it's let go" {
  refusal = "An arm's program can take at most 60.0 s."
  var plan = Example.empty.plan()
  home = Keyframe { spot: Spot { x: 0, y: -1050 }, travel: 30 }
  plan.cell.amber.keyframes = List.filled(7, Keyframe { ..home, travel: 80 }) + [home]
  tab = open_with(plan)
  point_on(tab, "#track-amber .bars", 59.0, across: 60.0)
  tab.pointer_down()
  for (seconds, shown) in [(59.5, "59.5 s"), (60.0, "60.0 s"), (60.5, "60.0 s")] {
    point_on(tab, "#track-amber .bars", seconds, across: 60.0)
    expect total(tab) == shown and tab.count(css(".toast")) == 0
  }

  tab.pointer_up()
  expect saved_cell(tab).amber.keyframes[7].travel == 40 and tab.is_visible(refusal)
  tab.click("Undo")
  expect total(tab) == "59.0 s" and tab.is_disabled("Undo")
}
