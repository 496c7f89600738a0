// "Stop only at keyframes", as the page shows it.
import json
import test_tabs { css, open_tab }
import ./helpers {
  open_after, open_example, open_with, point_on, saved_plan, scrub_to, switch, tips, total,
  zone_rows, zones_shown,
}
import ./plans {
  accepted_with_switch, close_waits, rejected_with_switch, switched_on, three_together,
}
import ./rules/delay { Delay }
import ./rules/examples { Example }
import ./rules/plan { Plan }

with test_tabs

test "a plan from before the switch opens with it off, and the switch is saved and downloaded" {
  older = json.encode(three_together()).replace(`,"stops_only_at_keyframes":false`, "")
  expect older != json.encode(three_together())
  tab = open_after(:unsent, "plan", older)
  expect not tab.is_checked(switch) and zone_rows(tab).size == 4 and total(tab) == "9.5 s"

  tab.click(switch)
  expect total(tab) == "11.0 s"
  expect zone_rows(tab).map(row => row.times()) == [
    "Z1 | 0.0 s (at H) to 1.0 s (at 1) | 0.0 s (at H) to 4.0 s (at 3), with Z2",
    "Z2 | 1.0 s (at 1) to 6.0 s (at H), with Z3 | 0.0 s (at H) to 1.0 s (at 1), with Z1",
    "Z3 | 1.0 s (at 1) to 6.0 s (at H), with Z2 | 1.0 s (at 1) to 4.0 s (at 3)",
  ]

  tab.reload()
  expect tab.is_checked(switch) and total(tab) == "11.0 s"
  tab.click("Download the plan")
  tab.add_file("mine.json", "application/json", tab.downloads()[0].body)
  open_example(tab, "Empty cell")
  expect not tab.is_checked(switch)
  tab.type(css("input[type=file]"), "mine.json")
  expect tab.is_checked(switch) and total(tab) == "11.0 s"
}

test "the switch is off in every example" {
  expect Example.all.all(example => not example.plan().cell.stops_only_at_keyframes)
}

test "a delay is served at the keyframe before it, and Undo or switching off puts it back" {
  plan = Plan { ..three_together(), delays: [Delay { id: 1, side: :amber, at: 5, length: 20 }] }
  tab = open_with(plan)
  expect total(tab) == "11.5 s"
  tab.click(switch)
  expect total(tab) == "10.0 s" and tab.texts(css(".figures dd")) == ["6.0 s", "+5.0 s", "−1.0 s"]
  expect tips(tab, ".delayed") == ["Delayed from 0.0 s to 2.0 s"]
  expect zone_rows(tab)[0].first_in == "Blue"

  match each(0..3) {
    0 => tab.click("Undo")
    1 => tab.press("ctrl+z")
    else => tab.click(switch)
  }

  expect total(tab) == "11.5 s" and tips(tab, ".delayed") == ["Delayed from 0.5 s to 2.5 s"]
  expect not tab.is_checked(switch) and saved_plan(tab) == plan
}

// Amber's first move ends at 0.9 s, and Blue's move to keyframe 3 starts at 2.5 s.
test "a delay that's added or dragged with the switch on keeps the time where it was put" {
  tab = open_with(switched_on(Plan { ..Example.near_miss.plan(), delays: [] }))
  tab.hover(css(".delay-source"))
  tab.pointer_down()
  point_on(tab, "#track-blue .bars", 4.0)
  tab.pointer_up()
  scrub_to(tab, 0.5)
  tab.click("Delay Amber at the playhead")
  expect tips(tab, "#track-amber .delayed") == ["Delayed from 0.0 s to 2.0 s"]
  expect tips(tab, "#track-blue .delayed") == ["Delayed from 2.5 s to 4.5 s"]
  tab.click(switch)
  expect tips(tab, "#track-amber .delayed") == ["Delayed from 0.5 s to 2.5 s"]
  expect tips(tab, "#track-blue .delayed") == ["Delayed from 3.0 s to 5.0 s"]
}

test "a zone can be asked for after a spot weld" {
  tab = open_with(switched_on(close_waits()))
  expect total(tab) == "8.8 s"
  expect zone_rows(tab)[0].times()
    == "Z1 | 0.0 s (at H) to 2.6 s (at 2), with Z2 | 1.6 s (after 1) to 2.6 s (at 2), with Z3"
}

test "the switch can get a plan rejected, and joining works on the grown zones" {
  tab = open_with(rejected_with_switch())
  expect total(tab) == "4.1 s"
  tab.click(switch)
  expect tab.texts(css(".verdict li")) == [
    "Amber, 2.0 s into its program, holds zone 2 and needs zone 3.",
    "Blue, 1.0 s into its program, holds zone 3 and needs zone 2.",
  ]

  expect tab.attribute(css(":nth-child(1 of .stuck)"), "transform") == "translate(-1200 300)"
  expect tab.attribute(css(":nth-child(2 of .stuck)"), "transform") == "translate(-600 0)"
  tab.click("Join the two zones")
  expect zone_rows(tab).map(row => row.times())
    == ["Z1 | 0.0 s (at H) to 3.0 s (at H) | 0.0 s (at H) to 2.0 s (at 2)"]
  expect total(tab) == "6.0 s"
}

test "the switch can get a plan accepted" {
  tab = open_with(accepted_with_switch())
  expect tab.is_visible("Plan rejected")
  tab.click(switch)
  expect total(tab) == "9.0 s" and zone_rows(tab)[0].blue == "The start to 2.0 s (at 1)"
}

test "in the near miss, Blue waits at a keyframe and not on its way to the next" {
  tab = open_tab("/")
  expect tips(tab, "#track-blue .waiting") == ["Waiting for zone 1 from 4.5 s to 5.6 s"]
  tab.click(switch)
  expect total(tab) == "13.5 s"
  expect tips(tab, "#track-blue .waiting") == ["Waiting for zone 1 from 4.1 s to 6.0 s"]
  expect zone_rows(tab)[0].blue == "4.1 s (after 3) to 6.7 s (at 5)"
  expect tab.attribute(css(":nth-child(3 of .gate)"), "transform") == "translate(-350 800)"
}

test "the crowded roof takes longer" {
  tab = open_with(Example.crowded.plan())
  expect total(tab) == "16.2 s"
  tab.click(switch)
  expect total(tab) == "19.1 s" and zone_rows(tab).size == 8
}

test "joined zones stay joined when the switch is turned on, until they're separated" {
  joined = "Zones that could jam are joined."
  tab = open_tab("/")
  open_example(tab, "Sunroof standoff")
  tab.click("Join the two zones")
  expect total(tab) == "13.5 s" and tab.is_visible(joined)
  tab.click(switch)
  expect total(tab) == "15.2 s" and tab.is_visible(joined)
  expect zone_rows(tab).map(row => row.times())
    == ["Z1 | 0.0 s (at H) to 7.6 s (at H) | 0.0 s (at H) to 7.6 s (at H)"]
  tab.click("Separate them")
  expect tab.is_visible("Plan rejected") and zones_shown(tab) == 2 and not tab.is_visible(joined)
  expect tab.is_visible("Join the two zones")
}
