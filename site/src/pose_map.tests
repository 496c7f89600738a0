import test_tabs { BrowserTab, css, open_tab }
import ./helpers { are_apart, boxes, is_inside, open_example, open_with, windows }
import ./plans { busy_plans, three_together, zones_found }

with test_tabs

// The first example's map has 111 poses each way.
fn point_at_poses(tab: BrowserTab, amber: F64, blue: F64) {
  box = tab.bounding_box(css(".plot"))
  tab.point_at(css(".plot"), box.width * (amber + 0.5) / 111.0, box.height * (110.5 - blue) / 111.0)
}

test "the cycle's line goes along the edge of the zone that Blue waits for" {
  tab = open_tab("/")
  expect tab.attribute(css(":nth-child(1 of .plot .zone)"), "d")
    == "M 9.5 45.5 H 30.5 V 61.5 H 9.5 Z"
  expect tab.attribute(css(".plot .now"), "d") == "M 20 45 h 0"
  expect (tab.attribute(css(".plot .cycle"), "d") else "").contains("L 30 45 L 31 45 L 32 46")
  expect (tab.attribute(css(".plot .unguarded"), "d") else "").contains("L 20 45 L 21 46")
}

test "pointing at the map outlines those two poses on the floor" {
  tab = open_tab("/")
  point_at_poses(tab, 25.0, 51.0)
  expect tab.texts(css(".pose-map .caption")) == ["Amber at 2.5 s, Blue at 5.1 s: too close"]
  expect (tab.attribute(css(".outline.crashed.amber .spine"), "d") else "").ends_with("L -1100 0")
  point_at_poses(tab, 25.0, 25.0)
  expect tab.texts(css(".pose-map .caption")) == ["Amber at 2.5 s, Blue at 2.5 s: clear"]
  expect (tab.attribute(css(".outline.blue:not(.crashed) .spine"), "d") else "").ends_with(
    "L 450 0"
  )
  tab.hover(css("h1"))
  expect tab.count(css(".outline")) == 0
}

// The arms are at poses 20 and 45 when the page opens.
test "the arrow keys pick poses on the map too, and leave the playhead alone" {
  tab = open_tab("/")
  tab.focus(css(".plot"))
  for key in ["right", "shift+up", "down"] { tab.press(key) }
  expect tab.texts(css(".pose-map .caption")) == ["Amber at 2.1 s, Blue at 5.4 s: too close"]
  expect tab.count(css(".outline.crashed")) == 2 and tab.texts(css(".clock")) == ["4.5 s of 13.5 s"]
  tab.press("tab")
  expect tab.count(css(".outline")) == 0
}

fn what_is_shown(tab: BrowserTab) -> List<Text> {
  tab.texts(css(".pose-map .caption"))
    + ["amber", "blue"].map(side => tab.attribute(css(".outline.{side} .spine"), "d") else "")
}

test "the keys show just what the pointer does, anywhere on the map and up to its edges" {
  tab = open_tab("/")
  tab.focus(css(".plot"))
  var amber = 20, blue = 45
  for (key, across, up) in [("left", -1, 0), ("down", 0, -1), ("right", 1, 0), ("up", 0, 1)] {
    for (chord, distance, times) in [(key, 1, 3), ("shift+{key}", 10, 4), ("shift+{key}", 10, 8)] {
      for _ in 0..times { tab.press(chord) }
      amber = (amber + across * distance * times).clamp(0, 110)
      blue = (blue + up * distance * times).clamp(0, 110)
      by_keys = what_is_shown(tab)
      point_at_poses(tab, F64(amber), F64(blue))
      expect what_is_shown(tab) == by_keys
    }
  }
}

test "a rejected plan has its dead end on the map, and no cycle" {
  tab = open_tab("/")
  open_example(tab, "Sunroof standoff")
  expect tab.attribute(css(".plot .jammed"), "d") == "M 14 14 h 0"
    and tab.count(css(".plot .cycle")) == 0
}

test "a name that would lie over another is left out, and its zone keeps its outline" {
  tab = open_with(three_together())
  tab.resize(390, 844)
  expect tab.count(css(".plot .zone")) == 4 and are_apart(boxes(tab, ".zone-name"))
  expect tab.texts(css(".zone-name")) == ["Z1", "Z2", "Z3"]
  tab.resize(1440, 900)
  expect tab.texts(css(".zone-name")) == ["Z1", "Z2", "Z3", "Z4"]
}

test "whatever the plan and the window, each name that's on the map is whole, and at its own zone" {
  set_time_limit(120s)
  plan = busy_plans()[each(0..busy_plans().size)]
  (tab, zones) = (open_with(plan), zones_found(plan))
  for (width, height) in windows {
    tab.resize(width, height)
    (names, plot) = (boxes(tab, ".zone-name"), tab.bounding_box(css(".plot")))
    outlines = tab.bounding_boxes(css(".plot .zone"))
    expect outlines.size == zones and names.size > 0
    expect are_apart(names) and names.all(name => is_inside(name, plot))
    expect not tab.overflows_horizontally(css(".zone-name"))
    for index, text in tab.texts(css(".zone-name")) {
      (name, zone) = (names[index], outlines[(text[1..].to_int() else 0) - 1])
      expect name.x - 2.0 <= zone.x <= name.x + name.width + 2.0
      expect name.y - 2.0 <= zone.y <= name.y + name.height + 2.0
    }
  }
}
