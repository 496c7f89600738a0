// What a double-click does when its first click closes something.
import test_tabs { css, open_tab }
import ./helpers { open_example, saved_plan }
import ./rules/examples { Example }

with test_tabs

test "double-clicking a dialog's button does just what the button says" {
  tab = open_tab("/")
  tab.resize(1440, 900)
  tab.click("Stop only at keyframes")
  tab.click("Keyframe 1")
  mine = saved_plan(tab)
  tab.click("Robot programs")
  tab.double_click("Close")
  expect tab.count(css(".keyframe")) == 8 and tab.texts(css(".total")) == ["13.5 s"]
  open_example(tab, "Crowded roof")
  tab.double_click("Keep it")
  expect saved_plan(tab) == mine
  open_example(tab, "Crowded roof")
  tab.double_click("Replace it")
  expect tab.count(css(".keyframe")) == 9 and tab.texts(css(".total")) == ["16.2 s"]
  expect saved_plan(tab) == Example.crowded.plan()
}

// A test's taps never count as a double-tap, so this uses the mouse.
test "double-clicking “Discard it” on a phone's screen leaves the open plan alone" {
  tab = open_tab("/")
  tab.resize(390, 844)
  tab.store(:unsent, "plan", "nonsense", is_heard: false)
  tab.reload()
  tab.double_click("Discard it")
  expect not tab.is_visible("Discard it") and saved_plan(tab) == Example.near_miss.plan()
}

test "a double-click on the car adds a keyframe there, after the one that's picked" {
  tab = open_tab("/")
  tab.resize(1440, 900)
  tab.click("Keyframe 1")
  tab.double_click(css("#floor"))
  keyframes = saved_plan(tab).cell.amber.keyframes
  expect keyframes.size == 9 and keyframes[1].spot.point().length() < 20.0
}
