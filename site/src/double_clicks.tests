// What a double-click does when its first click closes something.
import test_tabs { css, open_tab }
import ./helpers { open_example, open_with, saved_plan, switch, total }
import ./plans { switched_on }
import ./rules/examples { Example }
import ./rules/plan { Plan }

with test_tabs

test "double-clicking a dialog's button does just what the button says" {
  tab = open_tab("/")
  tab.resize(1440, 900)
  tab.click(switch)
  tab.click("Keyframe 1")
  mine = saved_plan(tab)
  tab.click("Robot programs")
  tab.double_click("Close")
  expect tab.count(css(".keyframe")) == 8 and total(tab) == "13.5 s"
  open_example(tab, "Crowded roof")
  tab.double_click("Keep it")
  expect saved_plan(tab) == mine
  open_example(tab, "Crowded roof")
  tab.double_click("Replace it")
  expect tab.count(css(".keyframe")) == 9 and total(tab) == "16.2 s"
  expect saved_plan(tab) == Example.crowded.plan()
}

// A test's taps are too far apart in time to be a double-tap, so this uses the mouse.
test "double-clicking “Discard it” on a phone's screen leaves the open plan alone" {
  tab = open_tab("/")
  tab.resize(390, 844)
  tab.store(:unsent, "plan", "nonsense", is_heard: false)
  tab.reload()
  tab.double_click("Discard it")
  expect not tab.is_visible("Discard it") and saved_plan(tab) == Example.near_miss.plan()
}

test "a double-click on the car adds a keyframe there, after the one that's picked" {
  tab = open_tab("/")
  tab.resize(1440, 900)
  tab.click("Keyframe 1")
  tab.double_click(css("#floor"))
  keyframes = saved_plan(tab).cell.amber.keyframes
  expect keyframes.size == 9 and keyframes[1].spot.point().length() < 20.0
}

fn hers() -> Plan { switched_on(Example.near_miss.plan()) }

// Each button that goes away when it's pressed, the ones that bring it up, and the plan after it.
fn vanishing() -> List<(Text, List<Text>, Plan)> {
  [
    ("Discard it", [], hers()),
    ("Download it", [], hers()),
    ("Close", ["Robot programs"], hers()),
    ("Close", ["Help"], hers()),
    ("Keep it", ["Examples", "Crowded roof"], hers()),
    ("Replace it", ["Examples", "Crowded roof"], Example.crowded.plan()),
    ("Remove the keyframe", ["Keyframe 2"], hers().without_keyframe(:amber, 1)),
    ("Remove the delay", ["Amber's delay at 0.9 s"], hers().without_delay(1)),
  ]
}

// An earlier click on the floor mustn't count as the start of a double-click.
test "whatever the window, a double-click on a button that goes away does just what it says" {
  set_time_limit(120s)
  (width, height) = each((390, 844), (1000, 700), (1440, 900))
  tab = open_with(hers())
  tab.resize(width, height)
  for (button, openers, wanted) in vanishing() {
    if openers.is_empty() { tab.store(:local, "plan", "nonsense") }
    tab.click(css("#floor"))
    for opener in openers { tab.click(opener) }
    tab.double_click(button)
    expect saved_plan(tab) == wanted
    if wanted != hers() { tab.click("Undo") }
  }
}

// A click outside the help closes it, and the window is big enough for these all to be outside it.
test "a double-click that closes a dialog changes nothing, whatever is behind it" {
  set_time_limit(120s)
  tab = open_with(hers())
  tab.resize(1800, 1400)
  tab.click("Keyframe 1")
  for behind in [
    css("#floor"), "Clearance", switch, "Add keyframe", "Flip elbow", "Travel",
    "Spot weld", "Weld a seam on the way here", "Remove the keyframe", "Delay Blue at the playhead",
  ] {
    box = tab.bounding_box(behind)
    tab.click("Help")
    help = tab.bounding_box(css("dialog"))
    tab.point_at(css("dialog"), box.x + box.width * 0.6 - help.x, box.y + 8.0 - help.y)
    tab.double_click(css("dialog"))
    expect not tab.is_visible("Close") and saved_plan(tab) == hers()
  }
}

test "a double-click that begins on a slider still sets it" {
  tab = open_tab("/")
  tab.double_click("Clearance")
  expect saved_plan(tab).cell.clearance == 200
}
