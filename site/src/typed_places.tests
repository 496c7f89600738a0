// What the fields for x and y make of the text that's typed in them.
import test_tabs { BrowserTab, open_tab }
import ./helpers { saved_plan }
import ./rules/arm { Spot }

with test_tabs

// Keyframe 7 is saved at this place, and the fields show just that.
fn expect_place(tab: BrowserTab, x: Int, y: Int) {
  expect saved_plan(tab).cell.amber.keyframes[6].spot == Spot { x, y }
  expect (tab.value("x in mm"), tab.value("y in mm")) == ("{x}", "{y}")
}

test "a place with a decimal point is rounded, and an empty one goes back" {
  tab = open_tab("/")
  tab.click("Keyframe 7")
  tab.type("x in mm", "1200.5")
  tab.press("tab")
  tab.type("y in mm", "-650.5")
  tab.press("enter")
  expect_place(tab, 1201, -651)
  for text in ["1200.4", "1200.0", ""] {
    tab.type("x in mm", text)
    tab.press("enter")
    expect_place(tab, 1200, -651)
  }

  tab.click("Undo")
  expect_place(tab, 1201, -651)
}
