import test_tabs { css, open_tab, wait }
import ./helpers { open_example }

with test_tabs

test "the cycle plays in real time, stops at its end, and plays again from the start" {
  tab = open_tab("/")
  tab.set_frame_rate(20)
  tab.click("Back to the start")
  tab.click("Play")
  wait(2s)
  tab.click("Pause")
  expect tab.texts(css(".arm-status")) == ["Amber Delayed", "Blue Welding"]
  expect tab.count(css(".sparks")) == 1
  tab.click("Play")
  wait(13s)
  expect tab.texts(css(".clock")) == ["13.5 s of 13.5 s"]
  expect tab.texts(css(".arm-status")) == ["Amber Home", "Blue Home"]
  tab.click("Play")
  wait(500ms)
  expect tab.texts(css(".arm-status")) == ["Amber Moving", "Blue Moving"]
}

test "the page fits a phone, a tablet and a laptop" {
  tab = open_tab("/")
  for title in ["Crowded roof", "Sunroof standoff"] {
    open_example(tab, title)
    for width in [360, 820, 1280] {
      tab.resize(width, 720)
      expect not tab.overflows_horizontally(css("html"))
    }
  }
}

test "nothing that's clicked or typed at random breaks the page" {
  set_time_limit(120s)
  open_tab("/").run_random_steps(150)
}
