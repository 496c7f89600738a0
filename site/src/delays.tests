import test_tabs { BrowserTab, css, open_tab }
import ./helpers {
  open_example, open_with, point_on, saved_plan, scrub_to, tips, total, touch_screen, zone_rows,
}
import ./rules/examples { Example }
import ./rules/plan { Plan }

with test_tabs

fn open_rehearsal() -> BrowserTab { open_with(Plan { ..Example.near_miss.plan(), delays: [] }) }

fn pick_up_new_delay(tab: BrowserTab) {
  tab.hover(css(".delay-source"))
  tab.pointer_down()
}

// Blue is at pose 30, the last of zone 2, until 5.0 s and out at 5.1 s. Amber is at the gate at 4.5
// s.
test "a delay that's dragged onto a track shows its cost at once, and is one step to undo" {
  tab = open_rehearsal()
  pick_up_new_delay(tab)
  point_on(tab, "#track-amber .bars", 10.6)
  point_on(tab, "#track-blue .bars", 4.0)
  expect total(tab) == "13.0 s"
  tab.pointer_up()
  expect tips(tab, "#track-blue .delayed") == ["Delayed from 3.0 s to 5.0 s"]
  expect tips(tab, "#track-amber .waiting") == ["Waiting for zone 2 from 4.5 s to 5.1 s"]
  expect tab.count(css(".delayed")) == 1
  tab.click("Undo")
  expect total(tab) == "11.0 s" and tab.is_disabled("Undo")
}

test "a delay that's dropped on a weld goes in front of it" {
  tab = open_rehearsal()
  pick_up_new_delay(tab)
  point_on(tab, "#track-amber .bars", 3.0)
  tab.pointer_up()
  expect tips(tab, "#track-amber .delayed") == ["Delayed from 0.9 s to 2.9 s"]
  expect tips(tab, "#track-amber .welding")[0] == "Welding from 2.9 s to 4.5 s"
}

test "a delay that's dropped away from the tracks isn't added" {
  tab = open_rehearsal()
  pick_up_new_delay(tab)
  point_on(tab, "#track-amber .bars", 3.0)
  tab.hover(css("h1"))
  expect tab.count(css(".loose")) == 1
  tab.pointer_up()
  expect tab.count(css(".delayed")) == 0
    and tab.count(css(".loose")) == 0
    and tab.is_disabled("Undo")
  expect tab.is_visible("Drag the delay onto Amber's track or Blue's.")
}

test "a delay can be clicked without moving, moved to the other track, and stretched" {
  tab = open_tab("/")
  tab.click(css(".delayed"))
  expect tab.is_disabled("Undo") and tab.texts(css(".clock")) == ["4.5 s of 13.5 s"]
  point_on(tab, "#track-amber .bars", 1.9)
  tab.pointer_down()
  point_on(tab, "#track-blue .bars", 5.3)
  tab.pointer_up()
  expect tips(tab, "#track-blue .delayed") == ["Delayed from 4.3 s to 6.8 s"]
  point_on(tab, "#track-blue .bars", 6.76)
  tab.pointer_down()
  point_on(tab, "#track-blue .bars", 14.9)
  tab.pointer_up()
  expect tips(tab, "#track-blue .delayed") == ["Delayed from 4.3 s to 12.3 s"]
  expect total(tab) == "19.0 s"
}

test "a touch that the browser takes over leaves the plan as it was" {
  tab = touch_screen(1280, 800)
  tab.finger_down(css(".delayed"), 10.0, 10.0)
  tab.finger_move(css("#track-blue .bars"), 300.0, 10.0)
  expect tab.count(css("#track-blue .delayed")) == 1
  tab.cancel_touch()
  expect tips(tab, "#track-amber .delayed") == ["Delayed from 0.9 s to 3.4 s"]
    and tab.is_disabled("Undo")
}

test "a button adds a delay at the playhead, until there are twelve" {
  tab = open_tab("/")
  scrub_to(tab, 5.5)
  tab.click("Delay Amber at the playhead")
  expect tips(tab, "#track-amber .delayed")
    == ["Delayed from 0.9 s to 3.4 s", "Delayed from 5.5 s to 7.5 s"]
  for _ in 0..11 { tab.click("Delay Blue at the playhead") }
  expect tab.count(css(".delayed")) == 12 and tab.is_visible("A plan can have at most 12 delays.")
}

test "a delay's editor gives its own cost, and changes or removes it" {
  tab = open_tab("/")
  scrub_to(tab, 10.0)
  tab.click("Delay Blue at the playhead")

  // Blue would have been home 1.4 s before Amber.
  expect tab.texts(css(".cost")) == ["It changes the cycle by +0.6 s."]
  expect tab.texts(css(".free")) == ["Its cost at each length. Up to 1.4 s is free."]
  expect tab.attribute(css(".editor .marker"), "d") == "M 20 -6 h 0"
  expect tab.texts(css(".editor .slider b")) == ["10.0 s", "2.0 s"]
  tab.type("Lasts", "30")
  expect total(tab) == "15.1 s"
  tab.type("Comes at", "15")
  expect tips(tab, "#track-blue .delayed") == ["Delayed from 0.9 s to 3.9 s"]
  expect tab.texts(css(".editor .slider b")) == ["0.9 s", "3.0 s"]
  tab.click("Remove the delay")
  expect total(tab) == "13.5 s" and tab.count(css(".cost")) == 0
}

test "removing the near miss's delay shows the rehearsal, and a new edit ends Redo" {
  tab = open_tab("/")
  tab.click("Amber's delay at 0.9 s")
  expect tab.texts(css(".cost")) == ["It changes the cycle by +2.5 s."]
  expect tab.texts(css(".free")) == ["Its cost at each length. None of it is free."]
  tab.click("Remove the delay")
  expect total(tab) == "11.0 s"
  expect tab.is_visible("With no waits, they'd miss by 382 mm this time.")
  tab.click("Undo")
  expect total(tab) == "13.5 s" and tab.is_enabled("Redo")
  tab.click("Flip elbow")
  expect tab.is_disabled("Redo")
}

test "a delay can be added to a rejected plan, and has a cost once the plan is accepted" {
  tab = open_tab("/")
  open_example(tab, "Sunroof standoff")
  tab.click("Delay Blue at the playhead")
  expect tips(tab, "#track-blue .delayed") == ["Delayed from 0.0 s to 2.0 s"]
  expect tab.is_visible("Plan rejected") and tab.is_visible("Blue's delay")
  expect tab.count(css(".cost")) == 0
  tab.click("Join the two zones")
  expect total(tab) == "13.6 s" and zone_rows(tab).map(row => row.first_in) == ["Amber"]
  expect tab.texts(css(".cost")) == ["It changes the cycle by +0.1 s."]
}

test "a thirteenth delay that's dragged onto a track is refused, and leaves nothing to undo" {
  tab = open_tab("/")
  for _ in 0..11 { tab.click("Delay Blue at the playhead") }
  tab.reload()
  full = saved_plan(tab)
  pick_up_new_delay(tab)
  tab.hover(css("#track-amber .bars"))
  tab.pointer_up()
  expect tab.is_visible("A plan can have at most 12 delays.") and tab.count(css(".delayed")) == 12
  expect saved_plan(tab) == full and tab.is_disabled("Undo")
}
