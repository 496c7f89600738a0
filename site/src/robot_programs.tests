import test_tabs { BrowserTab, css, open_tab }
import ./helpers {
  boxes, download_button, download_programs, is_inside, open_example, open_with, programs,
  saved_plan, switch, windows,
}
import ./plans {
  accepted_with_switch, accepted_with_switch_file, close_waits, close_waits_file, file_for,
  rejected_with_switch, switched_on, three_together, twelve_together,
}
import ./rules/delay { Delay }
import ./rules/examples { Example }
import ./rules/plan { Plan }

with test_tabs

fn why_none(tab: BrowserTab) -> Text {
  tab.click("Robot programs")
  expect tab.is_disabled(download_button) and tab.count(css(".listing")) == 0
  reasons = tab.texts(css(".why-none")).join(" ")
  tab.click("Close")
  reasons
}

test "the programs are shown and downloaded" {
  expect programs(open_with(switched_on(close_waits()))) == close_waits_file
  expect programs(open_with(switched_on(accepted_with_switch()))) == accepted_with_switch_file
}

test "with the switch off there are none, and with it on a delay makes no difference" {
  tab = open_with(Plan {
    ..three_together(),
    delays: [Delay { id: 1, side: :amber, at: 5, length: 20 }],
  })

  expect why_none(tab)
    == "There are no programs while “Stop only at keyframes” is off, since a real robot can't wait in the middle of a move."
  tab.click(switch)
  expect programs(tab) == file_for(switched_on(three_together()).cell)
}

test "a rejected plan has none, until its zones are joined" {
  tab = open_with(switched_on(rejected_with_switch()))
  expect why_none(tab)
    == "There are no programs for a rejected plan, since the robots could get stuck or collide."
  tab.click("Join the two zones")
  expect programs(tab)
    .contains("START\nTAKE Z1\nSEAM 1 -1200 300 2.0\nMOVE H 0 -1050 1.0\nGIVE Z1\n")
}

test "the programs follow the plan while they're open, even if another tab changes it" {
  (one, other) = (open_with(switched_on(close_waits())), open_tab("/"))
  one.click("Robot programs")
  other.click("Keyframe 1")
  other.type("Travel", "12")
  expect download_programs(one) == file_for(saved_plan(other).cell)
  expect download_programs(one).contains("MOVE 1 -600 -400 1.2\n")
  other.click(switch)
  expect one.is_disabled(download_button) and one.count(css(".listing")) == 0
}

test "downloading the programs doesn't count as downloading the plan" {
  tab = open_with(Example.crowded.plan())
  tab.click(switch)
  expect programs(tab).ends_with("SPOT 0.6\nTAKE Z6\nMOVE H 0 1050 1.9\nGIVE Z6 Z7\nEND\n")
  open_example(tab, "Empty cell")
  tab.click("Replace it")
  expect not tab.is_checked(switch)
  tab.click(switch)
  expect programs(tab).starts_with("ARM Amber right 0 -1050\nSTART\nMOVE H 0 -1050 1.0\nEND\n")
}

test "the page explains every word of the programs" {
  tab = open_tab("/")
  tab.click("Robot programs")
  explained = tab.texts(css(".robot-programs dt")).map(term => Text(term.cut(' ').0))
  expect (close_waits_file + accepted_with_switch_file).lines()
    .all(line => explained.has(line.cut(' ').0))
}

test "a key that's pressed while she reads the programs doesn't change the plan behind them" {
  tab = open_with(switched_on(close_waits()))
  tab.click("Keyframe 1")
  tab.click("Robot programs")
  tab.press("backspace")
  expect download_programs(tab) == close_waits_file
}

// In the second plan, one line takes twelve zones.
test "both programs can be read in full in any window, and nothing scrolls sideways" {
  set_time_limit(120s)
  tab = open_with(switched_on([Example.near_miss.plan(), twelve_together()][each(0..2)]))
  tab.click("Robot programs")
  for (width, height) in windows {
    tab.resize(width, height)
    frame = tab.bounding_box(css(".robot-programs"))
    expect frame.x >= 0.0 and frame.x + frame.width <= F64(width)
    expect not tab.overflows_horizontally(css("html, .robot-programs, .listing, .listing *"))

    // Only the dialog scrolls, so the last of each program's lines is inside its frame.
    frames = boxes(tab, ".listing")
    expect frames.size == 2
    expect boxes(tab, ".listing *").all(box => frames.any(it => is_inside(box, it)))
  }
}
