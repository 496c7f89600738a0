import test_tabs { css, open_tab, wait }

with test_tabs

test "the cycle plays in real time, stops at its end, and plays again from the start" {
  tab = open_tab("/")
  tab.set_frame_rate(20)
  tab.click("Back to the start")
  tab.click("Play")
  wait(2s)
  tab.click("Pause")
  expect tab.texts(css(".arm-status")) == ["Amber Delayed", "Blue Welding"]
  expect tab.count(css(".sparks")) == 1
  tab.click("Play")
  wait(13s)
  expect tab.texts(css(".clock")) == ["13.5 s of 13.5 s"]
  expect tab.texts(css(".arm-status")) == ["Amber Home", "Blue Home"]
  tab.click("Play")
  wait(500ms)
  expect tab.texts(css(".arm-status")) == ["Amber Moving", "Blue Moving"]
}
