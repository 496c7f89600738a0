// An edit that's under way when the keyframes are put in another order.
import test_tabs { BrowserTab, css, open_blank_tab, wait }
import ./helpers { saved_plan }
import ./rules/arm { Spot }

with test_tabs

fn touch_screen(width: Int, height: Int) -> BrowserTab {
  tab = open_blank_tab()
  tab.add_touch_screen()
  tab.resize(width, height)
  tab.visit("/")
  tab
}

fn row(index: Int) -> Text { css(".rows li:nth-child({index + 1})") }
fn grip(index: Int) -> Text { css(".rows li:nth-child({index + 1}) button:not(.keyframe)") }

// How far below the top of one row's handle to drop it, for it to take another's place.
fn drop_for(tab: BrowserTab, from: Int, to: Int) -> F64 {
  (held, wanted) = (tab.bounding_box(grip(from)), tab.bounding_box(row(to)))
  wanted.y + wanted.height * (if to > from { 0.8 } else { 0.2 }) - held.y
}

fn drag_by_finger(tab: BrowserTab, from: Int, to: Int, finger: Int = 1) {
  drop = drop_for(tab, from, to)
  tab.finger_down(grip(from), 12.0, 12.0, finger: finger)
  wait(500ms)
  tab.finger_move(grip(from), 12.0, drop, finger: finger)
  tab.finger_up(finger: finger)
}

fn spots(tab: BrowserTab) -> List<Spot> { saved_plan(tab).cell.amber.keyframes.map(it => it.spot) }

test "a place that's half typed stays with its weld when a finger reorders the list" {
  (typed_for, x_of_3, x_of_6) = each(("Keyframe 7", -350, 1200), ("Keyframe 3", 1200, 1550))
  tab = touch_screen(390, 844)
  tab.tap(typed_for)
  tab.type("x in mm", "1200")
  drag_by_finger(tab, 5, 6)
  tab.tap(css(".editor h2"))
  tab.reload()
  expect [2, 5, 6].map(index => spots(tab)[index])
    == [Spot { x: x_of_3, y: -800 }, Spot { x: x_of_6, y: -700 }, Spot { x: 950, y: -800 }]
}
