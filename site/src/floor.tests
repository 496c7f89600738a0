import test_tabs { BrowserTab, css, open_tab }
import ./helpers { are_apart, boxes, is_inside, open_example, open_with, scrub_to, total, windows }
import ./plans { busy_plans, close_waits, twelve_together }
import ./rules/arm { Side }
import ./rules/plan { Plan }
import ./rules/review { Review }
import ./views/robot { pair }

with test_tabs

test "a shared space takes the color of the arm that's in it" {
  tab = open_tab("/")
  scrub_to(tab, 0.0)
  expect tab.count(css(".shared.empty-zone")) == 2
  scrub_to(tab, 2.0)
  expect tab.attribute(css(".shared.blue"), "mask") == "url(#swept-1)"
  expect tab.count(css(".shared.amber")) == 0
  scrub_to(tab, 5.0)
  expect tab.attribute(css(".shared.amber"), "mask") == "url(#swept-0)"
  expect tab.count(css(".shared.blue")) == 0
}

test "the welds are marked where the programs have them" {
  tab = open_tab("/")
  expect tab.attribute(css(":nth-child(1 of .amber > .seam)"), "d") == "M -1100 -560 L -1100 0"
  expect tab.count(css(".amber > .seam")) == 2 and tab.count(css(".blue > .spot")) == 3
}

test "an arm that can't have a zone until its seam is safe waits at the start of that seam" {
  tab = open_tab("/")
  expect tab.texts(css(".gate")) == ["Z1", "Z2", "Z1", "Z2"]
  expect tab.attribute(css(":nth-child(1 of .gate)"), "transform") == "translate(-1100 -560)"
}

test "zones that start at the same pose share a tag" {
  tab = open_tab("/")
  open_example(tab, "Crowded roof")
  expect tab.texts(css(".gate"))[..2] == ["Z1 Z2", "Z3"]
}

test "the arms are drawn where the waits and delays have left them" {
  tab = open_tab("/")
  waiting = links(tab, "blue")
  scrub_to(tab, 5.5)
  expect links(tab, "blue") == waiting

  // Blue's spot weld is from 8.5 s to 9.1 s, and Amber's from 10.0 s to 10.6 s.
  scrub_to(tab, 8.9)
  expect links(tab, "blue").starts_with("M 0 1700 L")
    and links(tab, "blue").ends_with("L -1500 800")
  scrub_to(tab, 10.3)
  expect links(tab, "amber").starts_with("M 0 -1700 L")
    and links(tab, "amber").ends_with("L 950 -800")
}

fn links(tab: BrowserTab, side: Str) -> Text {
  tab.attribute(css(".robot.{side} .shadow"), "d") else ""
}

fn expect_clear_tags(tab: BrowserTab) {
  (tags, floor) = (boxes(tab, ".gate rect"), tab.bounding_box(css("#floor")))
  expect are_apart(tags) and tags.all(tag => is_inside(tag, floor))
  for other in boxes(tab, ".handle .dot, .arm-status, .options, .left-out") {
    expect not tags.any(tag => tag.overlaps(other))
  }

  for index, names in boxes(tab, ".gate text") { expect is_inside(names, tags[index]) }
}

// The number that the floor gives, in a note such as "3 tags left out".
fn left_out(tab: BrowserTab) -> Int {
  note = tab.texts(css(".left-out")).first() else return 0
  note.cut(' ').0.to_int() else panic("the note starts with a number")
}

test "tags for places that are close together are all shown, and all clear" {
  tab = open_with(close_waits())
  tab.resize(1440, 900)
  expect total(tab) == "7.4 s"
  expect tab.texts(css(".gate")) == ["Z1", "Z2", "Z3", "Z4", "Z5", "Z1 Z3 Z5", "Z2", "Z4"]
  expect_clear_tags(tab)
  expect tab.count(css(".left-out")) == 0
}

// Amber has one tag, and Blue has twelve.
test "a tag for twelve zones fits the floor, and so do tags that all lead to one place" {
  tab = open_with(twelve_together())
  tab.resize(1440, 900)
  expect tab.texts(css(".gate"))[0] == "Z1 Z2 Z3 Z4 Z5 Z6 Z7 Z8 Z9 Z10 Z11 Z12"
  expect_clear_tags(tab)
  expect tab.count(css(".gate")) + left_out(tab) == 13
}

// Each tag that a plan calls for, as its names and the place where its arm waits.
fn wanted_tags(plan: Plan) -> List<(Text, Text)> {
  review = Review(plan.cell)
  var wanted = List<(Text, Text)>()
  for side in Side.all {
    for pose, sample in review.motion(side).samples {
      var names = List<Text>()
      for index, zone in review.waits.zones {
        if zone.stretch(side).first == pose + 1 { names.push("Z{index + 1}") }
      }

      if names.size > 0 {
        wanted.push((names.join(" "), "translate({pair(sample.shape.gun)})"))
      }
    }
  }

  wanted
}

fn numbers(tab: BrowserTab, target: Str, attribute: Str) -> List<F64> {
  (tab.attribute(css(target), attribute) else "").words().list().filter_map(it => it.to_float())
}

fn has_its_line(tab: BrowserTab, tag: Str) -> Bool {
  [from_x, from_y, tip_x, tip_y] = numbers(tab, "{tag} path", "d") else return false
  [x, y, width, height] = ["x", "y", "width", "height"].flat_map(
    name => numbers(tab, "{tag} rect", name)
  ) else return false
  from_x == 0.0 and from_y == 0.0 and x <= tip_x <= x + width and y <= tip_y <= y + height
}

test "whatever the plan and the window, each tag is clear and leads to its wait, or is counted" {
  set_time_limit(120s)
  plan = busy_plans()[each(0..busy_plans().size)]
  (tab, wanted) = (open_with(plan), wanted_tags(plan))
  shown = tab.texts(css(".gate"))
  expect shown.size > 0 and shown.size + left_out(tab) == wanted.size
  for index, names in shown {
    tag = ":nth-child({index + 1} of .gate)"
    expect wanted.has((names, tab.attribute(css(tag), "transform") else ""))
    expect has_its_line(tab, tag)
  }

  for (width, height) in windows {
    tab.resize(width, height)
    expect_clear_tags(tab)
  }
}
