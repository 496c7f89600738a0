import test_tabs { css, open_tab }
import ./helpers { open_example }

with test_tabs

// Blue is out of zone 2 at 3.1 s, and Amber, 2.5 s late, is at its gate at 7.0 s.
test "the table gives each zone's stretches, and how it went in this cycle" {
  expect open_tab("/").texts(css(".zones td")) == [
    "Z1", "0.9 s to 3.1 s", "4.5 s to 6.2 s", "Amber", "1.1 s", "0.0 s",
    "Z2", "4.5 s to 6.2 s", "0.9 s to 3.1 s", "Blue", "0.0 s", "3.9 s",
  ]
}

test "a rejected plan's zones have no figures, and an empty cell has no zones" {
  tab = open_tab("/")
  open_example(tab, "Sunroof standoff")
  expect tab.texts(css(".zones td"))[..6]
    == ["Z1", "0.8 s to 2.3 s", "1.4 s to 6.7 s", "–", "–", "–"]
  open_example(tab, "Empty cell")
  expect tab.is_visible("The arms never come near each other, so they need no waits.")
}

test "more clearance makes the arms reserve more, and is one step to undo" {
  tab = open_tab("/")
  before = tab.texts(css(".zones td"))
  tab.type("Clearance", "400")
  expect tab.texts(css(".options .slider b")) == ["400 mm"]
    and tab.texts(css(".zones td")) != before
  tab.click("Undo")
  expect tab.texts(css(".zones td")) == before and tab.value("Clearance") == "100"
}
