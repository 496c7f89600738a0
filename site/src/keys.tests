import test_tabs { css, open_tab, wait }
import ./helpers { hold_slider, open_example, point_on, tips, total }

with test_tabs

test "the arrows step the playhead, and space plays" {
  tab = open_tab("/")
  for key in ["right", "right", "shift+left"] { tab.press(key) }
  expect tab.texts(css(".clock")) == ["3.7 s of 13.5 s"]
  tab.press("space")
  expect tab.is_visible("Pause")
  tab.press("space")
  expect tab.is_visible("Play")
}

test "a control that has the focus keeps its own keys" {
  tab = open_tab("/")
  tab.press_in("Delay Blue at the playhead", "space")
  expect tab.count(css(".delayed")) == 2 and tab.is_visible("Play")
  tab.press_in("Lasts", "right")
  expect tips(tab, "#track-blue .delayed") == ["Delayed from 4.5 s to 6.6 s"]
  expect tab.has_text(css(".clock"), "4.5 s of")
  tab.click("Keyframe 1")
  tab.press_in("x in mm", "backspace")
  expect tab.count(css(".keyframe")) == 8
}

test "Delete removes what's picked, once, and never home" {
  tab = open_tab("/")
  tab.click("Keyframe 6")
  for _ in 0..2 { tab.press("delete") }
  tab.click("Home")
  tab.press("backspace")
  expect tab.count(css(".keyframe")) == 7
  tab.click("Amber's delay at 0.9 s")
  tab.press("backspace")
  expect tab.count(css(".delayed")) == 0
  for _ in 0..2 { tab.press("ctrl+z") }
  expect tab.count(css(".keyframe")) == 8 and tab.count(css(".delayed")) == 1
}

test "Escape cancels a drag, and other keys do nothing during one" {
  tab = open_tab("/")
  point_on(tab, "#track-amber .bars", 2.0)
  tab.pointer_down()
  point_on(tab, "#track-blue .bars", 6.0)
  tab.press("delete")
  expect tab.count(css("#track-blue .delayed")) == 1
  tab.press("escape")
  point_on(tab, "#track-blue .bars", 7.0)
  tab.pointer_up()
  expect tips(tab, "#track-amber .delayed") == ["Delayed from 0.9 s to 3.4 s"]
    and tab.is_disabled("Undo")
}

test "Escape cancels the drag of a slider too" {
  tab = open_tab("/")
  tab.click("Keyframe 1")
  hold_slider(tab, "Travel")
  expect total(tab) != "13.5 s"
  tab.press("escape")
  tab.pointer_up()
  expect total(tab) == "13.5 s" and tab.is_disabled("Undo")
}

test "space can't play a rejected plan, and one that's rejected while it plays stays stopped" {
  tab = open_tab("/")
  open_example(tab, "Sunroof standoff")
  tab.click(css("h1"))
  tab.press("space")
  wait(500ms)
  expect tab.texts(css(".clock")) == ["0.0 s of 7.6 s"]
  tab.click("Join the two zones")
  tab.click("Play")
  tab.click("Undo")
  tab.click("Redo")
  expect tab.is_visible("Play")
}

test "the help opens from its button or its key, and closes" {
  tab = open_tab("/")
  tab.click("Help")
  expect tab.is_visible("Play or pause")
  tab.click("Close")
  expect not tab.is_visible("Play or pause")
  tab.press("?")
  expect tab.is_visible("Play or pause")
}

test "the keyboard can bring up what a figure of the cycle time means" {
  tab = open_tab("/")
  tab.focus("Show me")
  tab.press("shift+tab")
  wait(1s)
  expect tab.is_visible("What the delays add, with any waits that they cause")
}

// The timeline's tips are left out, since stepping the playhead tells the same things.
test "all that has a tooltip can take the focus" {
  tab = open_tab("/")
  for picked in ["Keyframe 1", "Amber's delay at 0.9 s"] {
    tab.click(picked)
    expect tab.count(css("[data-tip]:not(button, [tabindex='0'], #lanes *)")) == 0
  }
}
