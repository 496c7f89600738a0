import test_tabs { BrowserTab, css, open_tab, role, wait }
import ./helpers { are_apart, boxes, is_inside, open_with, point_on, scrub_to, tips, windows }
import ./plans {
  busy_plans, longest_plan, rejected_with_switch, scattered, switched_on, three_together,
  zones_found,
}
import ./rules/arm { Side }
import ./rules/delay { Delay }
import ./rules/examples { Example }
import ./rules/plan { Plan }

with test_tabs

// Amber's delay of 2.5 s keeps it in zone 1 until 5.6 s, and Blue is at that zone's gate at 4.5 s.
test "the tracks show the delay, the wait that it causes, and who is in each zone" {
  tab = open_tab("/")
  expect tips(tab, "#track-amber .delayed") == ["Delayed from 0.9 s to 3.4 s"]
  expect tips(tab, "#track-amber .waiting").is_empty()
  expect tips(tab, "#track-blue .waiting") == ["Waiting for zone 1 from 4.5 s to 5.6 s"]
  expect tips(tab, "#track-blue .welding")[..3]
    == ["Welding from 0.9 s to 2.5 s", "Welding from 3.5 s to 4.1 s", "Welding from 6.2 s to 7.8 s"]
  expect tips(tab, "#track-amber .band")
    == ["Amber is in zone 1 from 3.5 s to 5.6 s", "Amber is in zone 2 from 7.1 s to 8.7 s"]
  expect tips(tab, "#track-blue .band")
    == ["Blue is in zone 2 from 1.0 s to 3.1 s", "Blue is in zone 1 from 5.7 s to 7.3 s"]
}

test "a bar is drawn under its own time on the ruler" {
  tab = open_tab("/")
  (ruler, bar) = (tab.bounding_box(css(".ruler")), tab.bounding_box(css(".waiting")))
  expect bar.x.is_near(ruler.x + ruler.width * 4.5 / 15.0, 1.0)
  expect bar.width.is_near(ruler.width * 1.1 / 15.0, 1.0)
  expect tab.bounding_box(css(".ruler span", text: "14")).x
    .is_near(ruler.x + ruler.width * 14.0 / 15.0, 1.0)
}

test "scrubbing follows the pointer while it's down, and stops at the cycle's end" {
  tab = open_tab("/")
  scrub_to(tab, 5.0)
  expect tab.texts(css(".arm-status")) == ["Amber Moving", "Blue Waiting for zone 1"]
  point_on(tab, ".ruler", 9.0)
  expect tab.texts(css(".clock")) == ["5.0 s of 13.5 s"]
  tab.pointer_down()
  point_on(tab, ".ruler", 14.5)
  expect tab.texts(css(".clock")) == ["13.5 s of 13.5 s"]
}

// Amber's home is in Blue's way, so Amber is stuck at the very end of its program.
test "a mark for being stuck at the end of a program stays on its track" {
  tab = open_with(scattered(14, 0))
  tab.resize(390, 844)
  expect tab.count(css(".stuck-at")) == 2 and not tab.overflows_horizontally(css("html, .timeline"))
}

// Both marks are whole, and clear of every diamond and of all the other words on the timeline.
fn expect_clear_marks(tab: BrowserTab) {
  (marks, lanes) = (boxes(tab, ".stuck-at"), tab.bounding_box(css("#lanes")))
  expect tab.texts(css(".stuck-at")) == ["Stuck here", "Stuck here"] and are_apart(marks)
  others = boxes(tab, ".diamond, .bar .caption, .band-name, .ruler span")
  for mark in marks {
    expect is_inside(mark, lanes) and not others.any(other => other.overlaps(mark))
  }
}

test "no diamond hides “Stuck here”, and each can still be taken hold of" {
  set_time_limit(120s)
  tab = open_with(Example.crowded.plan().with_choice(4, :blue))
  tab.resize(1200, 800)
  expect_clear_marks(tab)
  for arm in ["amber", "blue"] {
    for number in 1..=9 {
      tab.click(css("#track-{arm} :nth-child({number} of .diamond)"))
      expect tab.count(css("#track-{arm} :nth-child({number} of .diamond).picked")) == 1
    }
  }
}

test "“Stuck here” doesn't hide a delay that's at the same place" {
  tab = open_with(Example.near_miss.plan().with_choice(1, :blue).with_choice(2, :amber))
  tab.resize(1440, 900)
  expect tab.texts(css(".bar .caption")) == ["Delay 2.5 s"]
  expect_clear_marks(tab)
}

// These are stuck at the start, in the middle and at the end, and have from 2 to 114 zones.
fn rejected_plans() -> List<Plan> {
  [
    Example.standoff.plan(),
    Example.crowded.plan().with_choice(4, :blue),
    switched_on(rejected_with_switch()),
    scattered(14, 0),
    longest_plan().with_choice(1, :amber).with_choice(2, :blue),
  ]
}

test "whatever the rejected plan and the window, “Stuck here” is clear of all else" {
  set_time_limit(120s)
  delays = List.filled_by(8, id => Delay { id, side: Side.all[id % 2], at: id * 4, length: 30 })
  tab = open_with(Plan { ..rejected_plans()[each(0..5)], delays })
  for (width, height) in windows {
    tab.resize(width, height)
    expect_clear_marks(tab)
  }
}

// A name's letters need 11 pixels from top to bottom.
fn expect_whole_names(tab: BrowserTab) {
  names = tab.texts(css(".band"))
  expect not tab.overflows_horizontally(css(".band"))
  for index, band in tab.bounding_boxes(css(".band")) {
    expect names[index].is_empty() or band.height >= 11.0
  }
}

test "bands that are three deep show their names, and one that's too narrow has only its tooltip" {
  tab = open_with(three_together())
  tab.resize(1440, 900)
  expect_whole_names(tab)
  expect tab.texts(css("#track-amber .band")) == ["Z1", "Z2", "Z3", "Z4"]
  expect tab.texts(css("#track-blue .band")) == ["Z1", "", "Z3", "Z2"]
  tab.hover(css(":nth-child(2 of #track-blue .band)"))
  wait(1s)
  expect tab.texts(role(:tooltip)) == ["Blue is in zone 4 from 1.0 s to 1.1 s"]
}

test "whatever the plan and the window, each zone has its bands, with all of its name or none" {
  set_time_limit(120s)
  plan = busy_plans()[each(0..busy_plans().size)]
  (tab, zones) = (open_with(plan), zones_found(plan))
  tracks = ["#track-amber .band", "#track-blue .band"]

  // A tooltip begins as in "Amber is in zone 4".
  names = tracks.map(track => tips(tab, track).map(tip => "Z{tip.words().list()[4]}"))
  expect names.all(it => it.size == zones and Set.of(it).size == zones)
  for (width, height) in windows {
    tab.resize(width, height)
    expect_whole_names(tab)
    expect are_apart(boxes(tab, ".band *"))
    for side, track in tracks {
      (bands, shown) = (boxes(tab, track), tab.texts(css(track)))
      expect boxes(tab, "{track} *").all(name => bands.any(band => is_inside(name, band)))
      rows = Set.of(bands.map(band => band.y.to_fixed(1))).size
      for index, name in names[side] {
        has_room = rows <= 4 and bands[index].width >= 10.0 * F64(name.size)
        expect shown[index] == name or (shown[index].is_empty() and not has_room)
      }
    }
  }
}
