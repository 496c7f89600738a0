// "Goes first", as the page shows it.
import json
import test_tabs { BrowserTab, css, open_tab }
import ./helpers {
  boxes, is_all_readable, is_inside, open_after, open_example, open_with, programs, saved_plan,
  scroll_to_table, scrub_to, switch, tips, total, windows, zone_rows,
}
import ./plans { close_waits, close_waits_file, longest_plan, switched_on, three_together }
import ./rules/delay { Delay }
import ./rules/examples { Example }
import ./rules/plan { Plan }

with test_tabs

fn choose(tab: BrowserTab, zone: Int, first: Str) { tab.type("Goes first in Z{zone}", first) }

fn choices(tab: BrowserTab) -> List<Text> { zone_rows(tab).map(row => row.goes_first) }

test "with Blue first in the near miss, Amber waits for it, and one Undo takes that back" {
  tab = open_tab("/")
  expect choices(tab) == ["Either", "Either"] and total(tab) == "13.5 s"
  choose(tab, 1, "Blue")
  expect zone_rows(tab)[0].line()
    == "Z1 | 0.9 s to 3.1 s | The start to 6.2 s | Blue | Blue | 2.8 s | 0.0 s"
  expect tips(tab, "#track-amber .delayed") == ["Delayed from 0.9 s to 3.4 s"]
  expect tips(tab, "#track-amber .waiting") == ["Waiting for zone 1 from 3.4 s to 6.2 s"]
  expect total(tab) == "16.3 s" and tab.texts(css(".figures dd")) == ["11.0 s", "+5.3 s", "+0.0 s"]
  tab.click("Undo")
  expect choices(tab) == ["Either", "Either"] and total(tab) == "13.5 s" and tab.is_disabled("Undo")
}

test "the timeline, the floor and the map show the chosen arm with its zone from the start" {
  tab = open_with(Example.near_miss.plan().with_choice(1, :blue))
  scrub_to(tab, 0.0)
  expect tips(tab, "#track-blue .band")[0] == "Blue is in zone 1 from 0.0 s to 6.2 s"
  expect tab.texts(css(".gate")) == ["Z1", "Z2", "Z2"] and tab.count(css(".shared.blue")) == 1
  expect tab.attribute(css(":nth-child(1 of .plot .zone)"), "d")
    == "M 9.5 -0.5 H 30.5 V 61.5 H 9.5 Z"
}

const blue_first_in_z4 = """
  ARM Blue right 0 1050
  START Z4
  MOVE 1 0 -100 1.0
  SPOT 0.6
  TAKE Z1 Z3
  MOVE 2 -1200 400 1.0
  GIVE Z1 Z3
  SPOT 0.6
  TAKE Z2 Z5
  MOVE 3 900 300 1.0
  GIVE Z2 Z4 Z5
  SPOT 0.6
  MOVE H 0 1050 1.0
  END

  """

test "the chosen arm starts with its zone, and doesn't take it with any other" {
  tab = open_with(switched_on(close_waits()))
  expect total(tab) == "8.8 s"
  choose(tab, 4, "Blue")
  expect total(tab) == "7.8 s"
    and zone_rows(tab)[1].blue == "3.2 s (after 2) to 4.2 s (at 3), with Z5"
  expect programs(tab) == close_waits_file.cut_text("ARM Blue").0 + blue_first_in_z4
  choose(tab, 1, "Amber")
  expect total(tab) == "7.8 s" and programs(tab).lines()[1..3] == ["START Z1", "TAKE Z2"]
}

test "choices are saved and downloaded with their plan, and no other plan gets them" {
  both: List<Text> = ["Amber", "Either", "Either", "Blue", "Either"]
  tab = open_with(switched_on(close_waits()))
  choose(tab, 4, "Blue")
  choose(tab, 1, "Amber")
  tab.reload()
  expect choices(tab) == both and total(tab) == "7.8 s"
  tab.click("Download the plan")
  tab.add_file("mine.json", "application/json", tab.downloads()[0].body)
  open_example(tab, "Crowded roof")
  tab.focus("Goes first in Z1")
  expect choices(tab) == List.filled(8, Text("Either")) and total(tab) == "16.2 s"
  tab.type(css("input[type=file]"), "mine.json")
  expect choices(tab) == both and total(tab) == "7.8 s"
}

test "the examples have no choices, and nor does a plan from before there were any" {
  expect Example.all.all(example => example.plan().cell.goes_first.is_empty())
  older = json.encode(three_together()).replace(`,"goes_first":[]`, "")
  expect older != json.encode(three_together())
  tab = open_after(:unsent, "plan", older)
  expect choices(tab) == ["Either", "Either", "Either", "Either"] and total(tab) == "9.5 s"
}

test "Blue stays home until a late Amber is done" {
  delays = [Delay { id: 1, side: :amber, at: 5, length: 20 }]
  tab = open_with(Plan { ..switched_on(three_together()), delays })
  expect total(tab) == "10.0 s" and zone_rows(tab)[0].first_in == "Blue"
  choose(tab, 1, "Amber")
  expect total(tab) == "13.0 s" and tab.texts(css(".figures dd")) == ["6.0 s", "+5.0 s", "+2.0 s"]
  expect tips(tab, "#track-blue .waiting")
    == ["Waiting for zone 1 from 0.0 s to 3.0 s", "Waiting for zone 2 from 3.0 s to 8.0 s"]
  expect programs(tab).starts_with("ARM Amber right 0 -1050\nSTART Z1\nMOVE 1 1200 0 1.0\n")
}

test "a zone stays even if a choice leaves it inside another" {
  tab = open_with(switched_on(three_together()))
  expect total(tab) == "11.0 s"
  choose(tab, 3, "Blue")
  expect total(tab) == "10.0 s"
  expect zone_rows(tab).map(row => row.times()) == [
    "Z1 | 0.0 s (at H) to 1.0 s (at 1) | 0.0 s (at H) to 4.0 s (at 3), with Z2",
    "Z2 | 1.0 s (at 1) to 6.0 s (at H), with Z3 | 0.0 s (at H) to 1.0 s (at 1), with Z1",
    "Z3 | 1.0 s (at 1) to 6.0 s (at H), with Z2 | The start to 4.0 s (at 3)",
  ]
}

test "a choice does nothing while there's no zone of its number, and then comes back" {
  tab = open_with(three_together())
  choose(tab, 4, "Amber")
  expect total(tab) == "9.6 s" and zone_rows(tab)[3].amber == "The start to 5.1 s"
  tab.click(switch)
  expect choices(tab) == ["Either", "Either", "Either"] and total(tab) == "11.0 s"
  tab.click(switch)
  expect choices(tab) == ["Either", "Either", "Either", "Amber"] and total(tab) == "9.6 s"
}

test "the keyboard can choose and undo, and the arrows leave the playhead alone" {
  tab = open_tab("/")
  tab.focus("Goes first in Z1")
  tab.press("tab")
  tab.press("down")
  expect choices(tab) == ["Either", "Amber"] and tab.is_focused("Goes first in Z2")
  tab.press("right")
  expect choices(tab) == ["Either", "Blue"] and tab.has_text(css(".clock"), "4.5 s of")
  tab.press("ctrl+z")
  expect choices(tab) == ["Either", "Amber"]
}

test "the focus stays with a zone whose choice moves its row" {
  tab = open_tab("/")
  tab.click("Goes first")
  tab.press_in("Goes first in Z2", "down")
  expect zone_rows(tab).map(row => row.zone) == ["Z2", "Z1"] and tab.is_focused("Goes first in Z2")
  tab.press("down")
  expect saved_plan(tab) == Example.near_miss.plan().with_choice(2, :blue)
}

// The table only draws the rows that are in view.
test "Tab gets to the last of over a hundred zones" {
  set_time_limit(120s)
  tab = open_with(longest_plan())
  tab.focus("Goes first in Z1")
  for _ in 1..114 { tab.press("tab") }
  tab.press("b")
  expect saved_plan(tab) == longest_plan().with_choice(114, :blue)
}

test "a choice can be made on a phone" {
  tab = open_with(three_together())
  tab.resize(390, 844)
  scroll_to_table(tab)
  choose(tab, 2, "Blue")
  expect total(tab) == "7.7 s" and is_all_readable(tab)
  choose(tab, 2, "Either")
  expect total(tab) == "9.5 s" and saved_plan(tab) == three_together()
}

// A select that's too narrow doesn't overflow, so it's measured: "Amber" and the arrow need 84
// pixels. At 769, the table is as narrow as it gets before its rows become cards.
test "each choice can be read in full, whatever the window" {
  set_time_limit(120s)
  tab = open_with(three_together().with_choice(2, :blue).with_choice(4, :amber))
  for (width, height) in windows + [(769, 900)] {
    tab.resize(width, height)
    scroll_to_table(tab)
    cells = boxes(tab, ".zones td:has(> select)")
    expect cells.size == 4 and is_all_readable(tab)
    for index, box in boxes(tab, ".zones td > select") {
      expect box.width >= 84.0 and is_inside(box, cells[index])
    }
  }
}
