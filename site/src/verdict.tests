import test_tabs { css, open_tab }
import ./helpers { download_button, open_example, open_with, scrub_to, total, zone_rows }
import ./plans { accepted_with_switch, amber_starts_inside, mixed_plan, switched_on }
import ./rules/arm { Side, Spot }
import ./rules/examples { Example }
import ./rules/plan { Cell, Plan }
import ./rules/program { Keyframe, Program }

with test_tabs

test "the cycle time is broken down, and the collision that was avoided can be seen" {
  tab = open_tab("/")
  expect total(tab) == "13.5 s"
  expect tab.texts(css(".figures dd")) == ["11.0 s", "+0.0 s", "+2.5 s"]
  expect tab.count(css(".outline")) == 0
  tab.click("Show me")
  expect tab.is_checked("Outline the arms without waits")
    and tab.count(css(".outline.crashed")) == 2
  expect tab.texts(css(".arm-status"))[1] == "Blue Waiting for zone 1"
  scrub_to(tab, 3.0)
  expect tab.count(css(".outline")) == 2 and tab.count(css(".outline.crashed")) == 0
}

fn quick_seam(side: Side, from: Spot, to: Spot) -> Program {
  Program {
    elbow: :left,
    keyframes: [
      Keyframe { spot: from, travel: 10 },
      Keyframe { spot: to, travel: 3, is_seam: true },
      Keyframe { spot: Spot { x: 0, y: -1050 * side.facing }, travel: 10 },
    ],
  }
}

// The guns pass each other between 1.1 s and 1.2 s, and touch for less than a fiftieth of a second.
test "a collision is reported however briefly the arms touch" {
  amber = quick_seam(:amber, Spot { x: -1400, y: -150 }, Spot { x: 1400, y: -150 })
  blue = quick_seam(:blue, Spot { x: 1100, y: 150 }, Spot { x: -1600, y: 150 })
  tab = open_with(Plan { cell: Cell { amber, blue } })
  expect tab.texts(css(".note.unguarded")) == ["With no waits, they'd collide at 1.1 s.Show me"]
}

test "a deadlock is rejected with its poses shown, and can't be played" {
  tab = open_tab("/")
  open_example(tab, "Sunroof standoff")
  expect tab.is_visible("Plan rejected")
    and tab.is_disabled("Play")
    and tab.count(css(".total")) == 0
  expect tab.texts(css(".verdict li")) == [
    "Amber, 1.4 s into its program, holds zone 1 and needs zone 2.",
    "Blue, 1.4 s into its program, holds zone 2 and needs zone 1.",
  ]

  // Each gun stays at the start of its own seam, wherever the playhead is.
  scrub_to(tab, 6.0)
  expect tab.texts(css(".arm-status")) == ["Amber Waiting for zone 2", "Blue Waiting for zone 1"]
  expect tab.attribute(css(":nth-child(1 of .stuck)"), "transform") == "translate(-850 0)"
  expect tab.attribute(css(":nth-child(2 of .stuck)"), "transform") == "translate(200 0)"
  expect tab.attribute(css("#track-blue .stuck-at"), "style") == "left: 14%;"
}

// In the example both arms are stuck at 1.4 s, so it can't tell whose pose is whose.
test "a rejection shows each arm in its own pose, on the floor, the map and the timeline" {
  var plan = Example.standoff.plan()
  plan.cell.blue.keyframes[0].travel = 20
  tab = open_with(plan)
  expect tab.texts(css(".verdict li")) == [
    "Amber, 1.4 s into its program, holds zone 1 and needs zone 2.",
    "Blue, 2.0 s into its program, holds zone 2 and needs zone 1.",
  ]

  expect (tab.attribute(css(".robot.amber .shadow"), "d") else "").ends_with("L -850 0")
  expect (tab.attribute(css(".robot.blue .shadow"), "d") else "").ends_with("L 200 0")
  expect tab.attribute(css(".now.jammed"), "d") == "M 14 20 h 0"
  expect tab.attribute(css("#track-amber .stuck-at"), "style") == "left: 14%;"
  expect tab.attribute(css("#track-blue .stuck-at"), "style") == "left: 20%;"
}

// Joined, the zone is Amber's poses 9 to 66 and Blue's 8 to 66, so Blue gets there first. Amber
// waits at 8 until Blue is out at 67, and has 68 ticks of its 76 still to do.
test "joining the zones gets the plan accepted, at a price" {
  tab = open_tab("/")
  open_example(tab, "Sunroof standoff")
  tab.click("Join the two zones")
  expect tab.texts(css(".figures dd")) == ["7.6 s", "+5.9 s", "+0.0 s"] and tab.is_enabled("Play")
  tab.click("Separate them")
  expect tab.is_visible("Plan rejected")
}

test "a home that's in the other arm's way is rejected" {
  var plan = Example.near_miss.plan()
  plan.cell.blue = Example.empty.plan().cell.blue
  plan.cell.blue.keyframes[0].spot = Spot { x: -1100, y: 0 }
  tab = open_with(plan)
  expect tab.has_text(
    css(".verdict"),
    "Blue's home is inside zone 1. If it finishes first, Amber waits for ever, 0.9 s into",
  )
  expect tab.texts(css(".arm-status")) == ["Amber Waiting for zone 1", "Blue Home"]
}

test "so is Amber's home, and joining isn't offered for it" {
  var plan = Example.empty.plan()
  middle = Keyframe { spot: Spot { x: 0, y: 0 }, travel: 10 }
  plan.cell.amber.keyframes = [middle]
  plan.cell.blue.keyframes.insert(0, middle)
  tab = open_with(plan)
  expect tab.texts(css(".verdict :is(h2, p)")) == [
    "Plan rejected",
    "Amber's home is inside zone 1. If it finishes first, Blue waits for ever, 0.5 s into its program, in the pose shown.",
    "Move Amber's home out of Blue's way.",
  ]

  expect tab.count(css(".verdict button")) == 0
}

test "arms that start on top of each other are rejected" {
  var plan = Example.empty.plan()
  plan.cell.amber.keyframes[0].spot = Spot { x: 0, y: 0 }
  plan.cell.blue.keyframes[0].spot = Spot { x: 0, y: 0 }
  tab = open_with(plan)
  expect tab.has_text(css(".verdict"), "Both arms start inside zone 1") and tab.is_disabled("Play")
}

// Amber wins the tie for the middle, and keeps Blue waiting through a long weld. If Amber is a
// little late, Blue goes straight through, and takes just the 10 s of its own program.
test "a delay that saves time is shown as a saving" {
  var plan = Example.empty.plan()
  visit = Keyframe { spot: Spot { x: 0, y: 0 }, travel: 10 }
  plan.cell.amber.keyframes.insert(0, Keyframe { ..visit, spot_weld: 30 })
  home = plan.cell.blue.keyframes[0]
  plan.cell.blue.keyframes = [visit, home, Keyframe { ..home, travel: 80 }]
  tab = open_with(plan)
  waits = tab.texts(css(".figures dd"))[1]
  expect waits != "+0.0 s"
  tab.click("Back to the start")
  tab.click("Delay Amber at the playhead")
  expect total(tab) == "10.0 s"
  expect tab.texts(css(".figures dd")) == ["10.0 s", waits, waits.replace("+", "−")]
  expect tab.has_text(css(".verdict"), "Running late saves time here")
}

test "choices that leave each arm waiting are named, and can be taken back but not joined" {
  tab = open_with(Example.near_miss.plan().with_choice(1, :blue))
  tab.type("Goes first in Z2", "Amber")
  expect tab.texts(css(".verdict :is(h2, p, li, .note > div)")) == [
    "Plan rejected",
    "Each arm could be left waiting for the other, in the poses shown.",
    "Amber, 0.9 s into its program, holds zone 2 and needs zone 1.",
    "Blue, 0.9 s into its program, holds zone 1 and needs zone 2.",
    "Blue has to go first in zone 1. Let either",
    "Amber has to go first in zone 2. Let either",
  ]

  expect not tab.is_visible("Join the two zones")
  expect tab.is_disabled("Play") and zone_rows(tab)[1].goes_first == "Amber"
  tab.click("Let either go first in zone 2")
  expect total(tab) == "16.3 s"
}

test "an arm that's chosen for a zone that the other starts in is told so, and has no program" {
  tab = open_with(switched_on(accepted_with_switch()).with_choice(1, :amber))
  expect tab.texts(css(".verdict p"))
    == ["Amber can't go first in zone 1, since Blue starts inside it. Let either"]
  tab.click("Robot programs")
  expect tab.is_disabled(download_button)
  tab.click("Close")
  tab.click("Let either go first in zone 1")
  expect total(tab) == "9.0 s"
}

test "nor can Blue go first in a zone that Amber starts in" {
  tab = open_with(amber_starts_inside())
  expect total(tab) == "5.3 s"
  tab.type("Goes first in Z1", "Blue")
  expect tab.texts(css(".verdict :is(h2, p)"))
    == ["Plan rejected", "Blue can't go first in zone 1, since Amber starts inside it. Let either"]
  tab.click("Let either go first in zone 1")
  expect total(tab) == "5.3 s"
}

test "a deadlock that a choice has no part in can still be joined, and the choice stays" {
  tab = open_with(Example.standoff.plan().with_choice(1, :amber))
  tab.click("Join the two zones")
  joined = zone_rows(tab)[0]
  expect tab.is_visible("Safe for any delay")
  expect joined.goes_first == "Amber" and joined.first_in == "Amber"
}

// With no choice this plan is rejected for a home that's in the way, and joining stops there.
test "joining isn't offered where it would do nothing" {
  tab = open_with(mixed_plan(78).with_choice(2, :amber))
  expect tab.is_visible("These two zones can't be joined. Try letting one arm go first in both.")
  expect tab.count(css(".verdict button")) == 0
}
