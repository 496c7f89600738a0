import json
import test_tabs { BrowserTab, TabStorageArea, css, open_tab }
import ./busy_plans { plan_a }
import ./helpers { open_example, open_with, saved_plan }
import ./rules/examples { Example }

with test_tabs

const warning = "The plan that this browser had saved can't be read, so this is an example."

fn open_after(area: TabStorageArea, key: Str, text: Str) -> BrowserTab {
  tab = open_tab("/")
  tab.store(area, key, text, is_heard: false)
  tab.reload()
  tab
}

fn has_offer(tab: BrowserTab) -> Bool {
  expect tab.is_visible("Download it") == tab.is_visible("Discard it")
  tab.is_visible("Download it")
}

test "a plan with one wrong number is on offer through an edit, until it's downloaded" {
  good = json.encode(plan_a())
  (before, some(after)) = good.cut_text(`"travel":10`) else panic("the first move takes 1.0 s")
  damaged = before + `"travel":0` + after
  flipped = Example.near_miss.plan().with_elbow_flipped(:amber)

  tab = open_after(:unsent, "plan", damaged)
  expect tab.texts(css(".total")) == ["13.5 s"] and has_offer(tab)
  tab.click("Flip elbow")
  tab.reload()
  expect saved_plan(tab) == flipped and has_offer(tab) and not tab.is_visible(warning)
  tab.click("Download it")
  expect tab.downloads().map(file => (file.name, file.text()))
    == [("unreadable-plan.json", damaged)]
  tab.reload()
  expect saved_plan(tab) == flipped and not has_offer(tab)
}

test "what an older version left is on offer through an example, until it's discarded" {
  tab = open_after(:local, "plan", "nonsense")
  expect tab.is_visible(warning)
  open_example(tab, "Empty cell")
  tab.reload()
  expect has_offer(tab)
  tab.click("Discard it")
  tab.reload()
  expect not has_offer(tab) and not tab.has_text(css("body"), "can't be read")
  expect tab.texts(css(".total")) == ["1.0 s"] and tab.downloads().is_empty()
}

test "a browser with a good plan, or with none, has no offer" {
  expect not has_offer(open_tab("/"))
  expect not has_offer(open_after(:local, "plan", json.encode(plan_a())))
  expect not has_offer(open_with(plan_a()))
}
