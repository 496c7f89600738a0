import test_tabs { css, open_tab, wait }
import ./helpers { open_example, programs, switch, total, zone_rows }

with test_tabs

test "the example in README.md runs as it's shown there" {
  tab = open_tab("/")
  expect zone_rows(tab).map(row => row.zone) == ["Z1", "Z2"] and total(tab) == "13.5 s"
  expect tab.texts(css(".figures :is(dt, dd)"))
    == ["Programs", "11.0 s", "Rehearsal waits", "+0.0 s", "Delays", "+2.5 s"]
  expect tab.is_visible("With no waits, they'd collide at 4.8 s.")
  expect tab.texts(css("#track-blue .waiting")) == ["Wait 1.1 s"]
  tab.click("Amber's delay at 0.9 s")
  expect tab.texts(css(".cost")) == ["It changes the cycle by +2.5 s."]
  tab.click(switch)
  expect tab.texts(css("#track-blue .waiting")) == ["Wait 1.9 s"] and total(tab) == "13.5 s"
  expect zone_rows(tab)[0].blue == "4.1 s (after 3) to 6.7 s (at 5)"
  expect programs(tab).lines()[..7] == [
    "ARM Amber right 0 -1050",
    "START",
    "MOVE 1 -1100 -560 0.9",
    "TAKE Z1",
    "SEAM 2 -1100 0 1.6",
    "MOVE 3 -350 -800 1.0",
    "GIVE Z1",
  ]
}

test "the cycle plays in real time, stops at its end, and plays again from the start" {
  tab = open_tab("/")
  tab.set_frame_rate(20)
  tab.click("Back to the start")
  tab.click("Play")
  wait(2s)
  tab.click("Pause")
  expect tab.texts(css(".arm-status")) == ["Amber Delayed", "Blue Welding"]
  expect tab.count(css(".sparks")) == 1
  tab.click("Play")
  wait(13s)
  expect tab.texts(css(".clock")) == ["13.5 s of 13.5 s"]
  expect tab.texts(css(".arm-status")) == ["Amber Home", "Blue Home"]
  tab.click("Play")
  wait(500ms)
  expect tab.texts(css(".arm-status")) == ["Amber Moving", "Blue Moving"]
}

test "the page fits a phone, a tablet and a laptop" {
  tab = open_tab("/")
  for title in ["Crowded roof", "Sunroof standoff"] {
    open_example(tab, title)
    for width in [360, 820, 1280] {
      tab.resize(width, 720)
      expect not tab.overflows_horizontally(css("html"))
    }
  }
}

test "nothing that's clicked or typed at random breaks the page" {
  set_time_limit(120s)
  open_tab("/").run_random_steps(150)
}
