// What the fields for x and y make of the text that's typed in them.
import random
import test_tabs { BrowserTab, css, open_tab }
import ./helpers { saved_plan }
import ./rules/arm { Spot }

with test_tabs

// Keyframe 7 is saved at this place, and the fields show just that.
fn expect_place(tab: BrowserTab, x: Int, y: Int) {
  expect saved_plan(tab).cell.amber.keyframes[6].spot == Spot { x, y }
  expect (tab.value("x in mm"), tab.value("y in mm")) == ("{x}", "{y}")
}

test "a place with a decimal point is rounded, and an empty one goes back" {
  tab = open_tab("/")
  tab.click("Keyframe 7")
  tab.type("x in mm", "1200.5")
  tab.press("tab")
  tab.type("y in mm", "-650.5")
  tab.press("enter")
  expect_place(tab, 1201, -651)
  for text in ["1200.4", "1200.0", ""] {
    tab.type("x in mm", text)
    tab.press("enter")
    expect_place(tab, 1200, -651)
  }

  tab.click("Undo")
  expect_place(tab, 1201, -651)
}

// Amber can reach all of these. The answer is worked out from the digits, with no floats.
test "any decimal goes to the nearest millimeter, and a half away from zero" {
  set_time_limit(120s)
  var rng = random.new(u64(each(0..2)))
  tab = open_tab("/")
  tab.click("Keyframe 7")
  for fraction in ["0", "000", "4", "499", "5", "500", "51", "99"] {
    (x, y) = (rng.below(600), rng.below(600))
    (x_sign, y_sign) = (rng.below(2) * 2 - 1, rng.below(2) * 2 - 1)
    tab.type("x in mm", "{if x_sign < 0 { "-" } else { "" }}{x}.{fraction}")
    tab.type("y in mm", "{if y_sign < 0 { "-" } else { "" }}{y / 2}.{fraction}")
    tab.press("enter")
    carry = if fraction[0] >= '5' { 1 } else { 0 }
    expect_place(tab, x_sign * (x + carry), y_sign * (y / 2 + carry))
  }
}

// Each text for x, and the place that it makes of (1550, -700). The last two are out of reach.
const odd_texts: List<(Text, Int, Int)> = [
  ("", 1550, -700),
  ("-", 1550, -700),
  (".", 1550, -700),
  ("1e", 1550, -700),
  ("1-2", 1550, -700),
  ("1e999", 1550, -700),
  ("1550.", 1550, -700),
  ("01550", 1550, -700),
  ("1549.5", 1550, -700),
  ("1.000", 1, -700),
  ("1.2e3", 1200, -700),
  ("-.4", 0, -700),
  ("−650.5", -651, -700),
  ("99999.5", 2258, -1050),
  ("-1e300", -2258, -1050),
]

test "whatever is typed, and however she finishes, the fields show what the plan has" {
  set_time_limit(120s)
  ending = each("enter", "tab", "a click")
  tab = open_tab("/")
  tab.click("Keyframe 7")
  for (text, x, y) in odd_texts {
    tab.type("x in mm", text)
    if ending == "a click" { tab.click(css("h1")) } else { tab.press(ending) }
    expect_place(tab, x, y)
    expect tab.is_enabled("Undo") == (x != 1550)
    if x != 1550 { tab.click("Undo") }
  }
}

test "a place with a comma that could be read in two ways changes nothing" {
  tab = open_tab("/")
  tab.click("Keyframe 7")
  tab.type("x in mm", "1,200")
  tab.press("enter")
  expect_place(tab, 1550, -700)
  expect tab.is_disabled("Undo")
}

test "the arrow keys still move a place by a millimeter" {
  tab = open_tab("/")
  tab.click("Keyframe 7")
  tab.press_in("x in mm", "up")
  tab.press("enter")
  expect_place(tab, 1551, -700)
}
