import test_tabs { BrowserTab, css, open_tab }
import ./by_the_table { Rules, cells_of, follow, read_rules }
import ./helpers {
  is_all_readable, open_example, open_with, scroll_to_table, total, windows, zone_rows,
}
import ./plans { amber_starts_inside, busy_plans, three_together, twelve_together }
import ./rules/helpers as rule_helpers { route, zone }
import ./rules/review { Review }
import ./rules/waits { Waits, check }

with test_tabs

// Blue is out of zone 2 at 3.1 s, and Amber, 2.5 s late, is at its gate at 7.0 s.
test "the table gives each zone's stretches, and how it went in this cycle" {
  expect zone_rows(open_tab("/")).map(row => row.line()) == [
    "Z1 | 0.9 s to 3.1 s | 4.5 s to 6.2 s | Either | Amber | 1.1 s | 0.0 s",
    "Z2 | 4.5 s to 6.2 s | 0.9 s to 3.1 s | Either | Blue | 0.0 s | 3.9 s",
  ]
}

test "a rejected plan's zones have no figures, and an empty cell has no zones" {
  tab = open_tab("/")
  open_example(tab, "Sunroof standoff")
  expect zone_rows(tab)[0].line() == "Z1 | 0.8 s to 2.3 s | 1.4 s to 6.7 s | Either | – | – | –"
  open_example(tab, "Empty cell")
  expect tab.is_visible("The arms never come near each other, so they need no waits.")
}

test "the table warns against using a rejected plan's waits" {
  warning = "This plan is rejected, so don't give these waits to the robots."
  tab = open_tab("/")
  open_example(tab, "Sunroof standoff")
  expect tab.is_visible(warning)
  tab.click("Join the two zones")
  expect not tab.is_visible(warning)
}

fn cells_on(tab: BrowserTab) -> List<(Text, Text)> {
  zone_rows(tab).map(row => (row.amber, row.blue))
}

fn rules_on(tab: BrowserTab) -> Rules { read_rules(tab.texts(css(".zones aside p")).join(" ")) }

// Blue takes Z4 and then Z3. If Amber kept Z3 while it waited for Z4, neither could go on.
test "the table says which zones are taken together, and robots need that not to get stuck" {
  tab = open_with(three_together())
  expect tab.is_visible("Safe for any delay")
  expect tab.is_visible(
    "Zones that an arm asks for at the same time are taken all together or not at all."
  )

  cells = cells_on(tab)
  expect cells == [
    ("0.3 s to 0.9 s", "0.5 s to 2.3 s, with Z4"),
    ("1.0 s to 5.4 s, with Z3 and Z4", "1.2 s to 2.3 s"),
    ("1.0 s to 3.9 s, with Z2 and Z4", "0.6 s to 0.9 s"),
    ("1.0 s to 5.1 s, with Z2 and Z3", "0.5 s to 0.7 s, with Z1"),
  ]

  waits = Review(three_together().cell).waits
  expect follow(waits, cells) == :safe

  one_at_a_time: List<(Text, Text)> =
    cells.map(((amber, blue)) => (amber.cut(',').0, blue.cut(',').0))
  expect follow(waits, one_at_a_time) == :stuck
}

// If Amber had to ask for the zone that its home is in, and hesitated first, Blue would be given
// it.
test "robots that follow the table are safe when an arm's home is in a zone" {
  tab = open_with(amber_starts_inside())
  expect tab.is_visible("Safe for any delay") and zone_rows(tab)[0].amber.starts_with("The start")
  waits = Review(amber_starts_inside().cell).waits
  expect follow(waits, cells_on(tab), rules: rules_on(tab)) == :safe
}

// Every way to lay two zones over two programs of three steps, apart from those that are rejected.
fn small_accepted_waits() -> List<Waits> {
  stretches =
    [0, 1, 2, 3].flat_map(first => List.filled_by(4 - first, more => (first, first + more)))
  zones = stretches.flat_map(amber => stretches.map(blue => zone(amber, blue)))
  var accepted = List<Waits>()
  for index, one in zones {
    for other in zones[..index] {
      waits = Waits { amber: route("..."), blue: route("..."), zones: [one, other] }
      if check(waits) is :accepted(_) { accepted.push(waits) }
    }
  }

  accepted
}

fn are_enough(rules: Rules) -> Bool {
  small_accepted_waits().all(waits => follow(waits, cells_of(waits), rules: rules) == :safe)
}

test "the sentences beside the table tell robots all that they need to be safe" {
  expect are_enough(rules_on(open_tab("/")))
}

test "robots that go without any one of the table's rules aren't safe" {
  expect not are_enough(Rules { starts_with_its_zones: false })
  expect not are_enough(Rules { gives_back_first: false })
  expect not are_enough(Rules { takes_all_or_none: false })
}

test "more clearance makes the arms reserve more, and is one step to undo" {
  tab = open_tab("/")
  before = zone_rows(tab)
  tab.type("Clearance", "400")
  expect tab.texts(css(".options .slider b")) == ["400 mm"] and zone_rows(tab) != before
  tab.click("Undo")
  expect zone_rows(tab) == before and tab.value("Clearance") == "100"
}

test "a cell that names the zones that go together is shown in full" {
  tab = open_with(three_together())
  tab.resize(1440, 900)
  expect total(tab) == "9.5 s"
  expect zone_rows(tab)[1].amber == "1.0 s to 5.4 s, with Z3 and Z4" and is_all_readable(tab)
}

test "a cell that names eleven other zones is shown in full on a laptop, a tablet and a phone" {
  tab = open_with(twelve_together())
  expect total(tab) == "26.2 s" and tab.count(css(".plot .zone")) == 12
  for (width, height) in [(1440, 900), (1024, 768), (390, 844)] {
    tab.resize(width, height)
    scroll_to_table(tab)
    expect zone_rows(tab)[0].amber
      == "1.0 s to 3.5 s, with Z2, Z3, Z4, Z5, Z6, Z7, Z8, Z9, Z10, Z11 and Z12"
    expect is_all_readable(tab)
  }
}

test "every cell is shown in full, whatever the plan and the window" {
  set_time_limit(120s)
  tab = open_with(busy_plans()[each(0..busy_plans().size)])
  for (width, height) in windows {
    tab.resize(width, height)
    scroll_to_table(tab)
    expect not zone_rows(tab).is_empty() and is_all_readable(tab)
  }
}

test "the zones sort by their numbers, and not as text" {
  tab = open_with(twelve_together())
  scroll_to_table(tab)
  for _ in 0..2 { tab.click("Zone") }
  expect zone_rows(tab).map(row => row.zone)[..5] == ["Z12", "Z11", "Z10", "Z9", "Z8"]
}
