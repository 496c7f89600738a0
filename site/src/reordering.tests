// An edit that's under way when the keyframes are put in another order.
import json
import test_tabs { BrowserTab, css, open_tab, wait }
import ./helpers { saved_plan, touch_screen }
import ./rules/arm { Spot }
import ./rules/examples { Example }
import ./rules/plan { Plan }

with test_tabs

fn row(index: Int) -> Text { css(".rows li:nth-child({index + 1})") }
fn grip(index: Int) -> Text { css(".rows li:nth-child({index + 1}) button:not(.keyframe)") }

// How far below the top of one row's handle to drop it, for it to take another's place.
fn drop_for(tab: BrowserTab, from: Int, to: Int) -> F64 {
  (held, wanted) = (tab.bounding_box(grip(from)), tab.bounding_box(row(to)))
  wanted.y + wanted.height * (if to > from { 0.8 } else { 0.2 }) - held.y
}

fn drag_by_finger(tab: BrowserTab, from: Int, to: Int, finger: Int = 1) {
  drop = drop_for(tab, from, to)
  tab.finger_down(grip(from), 12.0, 12.0, finger: finger)
  wait(500ms)
  tab.finger_move(grip(from), 12.0, drop, finger: finger)
  tab.finger_up(finger: finger)
}

fn spots(tab: BrowserTab) -> List<Spot> { saved_plan(tab).cell.amber.keyframes.map(it => it.spot) }

test "a place that's half typed stays with its weld when a finger reorders the list" {
  (typed_for, x_of_3, x_of_6) = each(("Keyframe 7", -350, 1200), ("Keyframe 3", 1200, 1550))
  tab = touch_screen(390, 844)
  tab.tap(typed_for)
  tab.type("x in mm", "1200")
  tab.hover("Add keyframe")  // This scrolls the whole list into view.
  drag_by_finger(tab, 5, 6)
  tab.tap(css(".editor h2"))
  tab.reload()
  expect [2, 5, 6].map(index => spots(tab)[index])
    == [Spot { x: x_of_3, y: -800 }, Spot { x: x_of_6, y: -700 }, Spot { x: 950, y: -800 }]
}

type Way = finger | mouse | taps | keys

fn reorder(tab: BrowserTab, way: Way, from: Int, to: Int) {
  match way {
    :finger => drag_by_finger(tab, from, to)
    :mouse => {
      drop = drop_for(tab, from, to)
      tab.hover(grip(from))
      tab.pointer_down()
      tab.point_at(grip(from), 12.0, drop)
      tab.pointer_up()
    }
    :taps => {
      tab.tap(grip(from))
      tab.tap("Keyframe {to + 1}")
    }
    :keys => {
      tab.press_in(grip(from), "space")
      for _ in 0..(to - from).abs() {
        tab.press(if to > from { "down" } else { "up" })
      }

      tab.press("space")
    }
  }
}

fn expect_fields_show_the_plan(tab: BrowserTab, index: Int) {
  expect tab.texts(css(".editor h2")) == ["Amber: Keyframe {index + 1}"]
  spot = spots(tab)[index]
  expect (tab.value("x in mm"), tab.value("y in mm")) == ("{spot.x}", "{spot.y}")
}

// The place is typed for the row that moves, one that it displaces, one that it passes, and others.
test "however the list is reordered, the plan is as if the place had been entered first" {
  set_time_limit(120s)
  way = each(Way.finger, :mouse, :taps, :keys)
  tab = touch_screen(1440, 900)
  for (typed_for, from, to) in [(5, 5, 6), (6, 5, 6), (2, 4, 1), (1, 4, 1), (0, 4, 1)] {
    var wanted = saved_plan(tab)
    tab.click("Keyframe {typed_for + 1}")
    tab.type("y in mm", "-{300 + typed_for}")
    reorder(tab, way, from, to)
    tab.click(css(".editor h2"))
    wanted.cell.amber.keyframes[typed_for].spot.y = -300 - typed_for
    expect saved_plan(tab) == wanted.with_keyframe_moved(:amber, from, to)
    expect_fields_show_the_plan(tab, to)
  }
}

// Each of these gives the number 6 to another keyframe.
fn renumbered() -> List<Plan> {
  plan = Example.near_miss.plan()
  [
    plan.with_keyframe_moved(:amber, 5, 6),
    plan.without_keyframe(:amber, 0),
    plan.with_new_keyframe(:amber, 0, plan.cell.amber.keyframes[2]),
    Example.crowded.plan(),
  ]
}

test "a place that's half typed never lands on a keyframe that another tab has put in its row" {
  theirs = renumbered()[each(0..4)]
  tab = open_tab("/")
  tab.click("Keyframe 6")
  tab.type("x in mm", "1200")
  tab.store(:unsent, "plan", json.encode(theirs))
  tab.click(css(".editor h2"))
  expect saved_plan(tab) == theirs
  expect_fields_show_the_plan(tab, 5)
}

test "a drag never goes on with a keyframe that a second finger has put in its row" {
  held = each(css(".diamond.picked"), "Travel", "Spot weld")
  tab = touch_screen(1440, 900)
  tab.tap("Keyframe 7")
  tab.finger_down(held, 7.0, 7.0)
  tab.finger_move(held, 37.0, 7.0)
  drag_by_finger(tab, 5, 6, finger: 2)
  tab.finger_move(held, 67.0, 7.0)
  tab.finger_up()
  expect saved_plan(tab) == Example.near_miss.plan().with_keyframe_moved(:amber, 5, 6)
}
