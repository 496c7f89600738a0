import test_tabs { BrowserTab, css, open_tab }
import ./helpers { open_example, scrub_to }

with test_tabs

test "a shared space takes the color of the arm that's in it" {
  tab = open_tab("/")
  scrub_to(tab, 0.0)
  expect tab.count(css(".shared.empty-zone")) == 2
  scrub_to(tab, 2.0)
  expect tab.attribute(css(".shared.blue"), "mask") == "url(#swept-1)"
  expect tab.count(css(".shared.amber")) == 0
  scrub_to(tab, 5.0)
  expect tab.attribute(css(".shared.amber"), "mask") == "url(#swept-0)"
  expect tab.count(css(".shared.blue")) == 0
}

test "the welds are marked where the programs have them" {
  tab = open_tab("/")
  expect tab.attribute(css(":nth-child(1 of .amber > .seam)"), "d") == "M -1100 -560 L -1100 0"
  expect tab.count(css(".amber > .seam")) == 2 and tab.count(css(".blue > .spot")) == 3
}

test "an arm that can't have a zone until its seam is safe waits at the start of that seam" {
  tab = open_tab("/")
  expect tab.texts(css(".gate")) == ["Z1", "Z2", "Z1", "Z2"]
  expect tab.attribute(css(":nth-child(1 of .gate)"), "transform") == "translate(-1100 -560)"
}

test "zones that start at the same pose share a tag" {
  tab = open_tab("/")
  open_example(tab, "Crowded roof")
  expect tab.texts(css(".gate"))[..2] == ["Z1 Z2", "Z3"]
}

test "the arms are drawn where the waits and delays have left them" {
  tab = open_tab("/")
  waiting = links(tab, "blue")
  scrub_to(tab, 5.5)
  expect links(tab, "blue") == waiting

  // Blue's spot weld is from 8.5 s to 9.1 s, and Amber's from 10.0 s to 10.6 s.
  scrub_to(tab, 8.9)
  expect links(tab, "blue").starts_with("M 0 1700 L")
    and links(tab, "blue").ends_with("L -1500 800")
  scrub_to(tab, 10.3)
  expect links(tab, "amber").starts_with("M 0 -1700 L")
    and links(tab, "amber").ends_with("L 950 -800")
}

fn links(tab: BrowserTab, side: Str) -> Text {
  tab.attribute(css(".robot.{side} .shadow"), "d") else ""
}
