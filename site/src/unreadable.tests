import json
import random
import test_tabs { BrowserTab, TabStorageArea, css, open_tab }
import ./helpers { open_after, open_example, open_with, saved_plan, total }
import ./plans { three_together }
import ./rules/examples { Example }
import ./rules/plan { Plan }

with test_tabs

const warning = "The plan that this browser had saved can't be read, so this is an example."

fn has_offer(tab: BrowserTab) -> Bool {
  expect tab.is_visible("Download it") == tab.is_visible("Discard it")
  tab.is_visible("Download it")
}

test "a plan with one wrong number is on offer through an edit, until it's downloaded" {
  good = json.encode(three_together())
  (before, some(after)) = good.cut_text(`"travel":10`) else panic("the first move takes 1.0 s")
  damaged = before + `"travel":0` + after
  flipped = Example.near_miss.plan().with_elbow_flipped(:amber)

  tab = open_after(:unsent, "plan", damaged)
  expect total(tab) == "13.5 s" and has_offer(tab)
  tab.click("Flip elbow")
  tab.reload()
  expect saved_plan(tab) == flipped and has_offer(tab) and not tab.is_visible(warning)
  tab.click("Download it")
  expect tab.downloads().map(file => (file.name, file.text()))
    == [("unreadable-plan.json", damaged)]
  tab.reload()
  expect saved_plan(tab) == flipped and not has_offer(tab)
}

test "what an older version left is on offer through an example, until it's discarded" {
  tab = open_after(:local, "plan", "nonsense")
  expect tab.is_visible(warning)
  open_example(tab, "Empty cell")
  tab.reload()
  expect has_offer(tab)
  tab.click("Discard it")
  tab.reload()
  expect not has_offer(tab) and not tab.has_text(css("body"), "can't be read")
  expect total(tab) == "1.0 s" and tab.downloads().is_empty()
}

test "a browser with a good plan, or with none, has no offer" {
  expect not has_offer(open_tab("/"))
  expect not has_offer(open_after(:local, "plan", json.encode(three_together())))
  expect not has_offer(open_with(three_together()))
}

const odd_texts: List<Text> = ["", " \r\n", "\u{feff}\{\"cell\":", "null", "é “nonsense” 🤖\n"]

// Two tabs take turns at random. Each damaged text has to be offered, exactly and just once.
test "whatever happens meanwhile, every plan that can't be read is kept until she has dealt with it" {
  set_time_limit(120s)
  var rng = random.new(u64(each(0..4)))
  tabs = [open_tab("/"), open_tab("/")]
  var owed = List<Text>(), damages = 0, has_older = false
  for step in 0..30 {
    tab = tabs[rng.below(2)]
    choice = if step == 0 { 0 } else { rng.below(7) }
    match choice {
      0 | 1 => {
        // The test mustn't write over a damaged text itself.
        area: TabStorageArea = if choice == 0 or has_older { :unsent } else { :local }
        if owed.any(text => tab.stored(area, "plan") == text) { tab.click("Flip elbow") }
        has_older = has_older or area == :local
        text = odd_texts.get(damages) else "damaged at step {step}"
        tab.store(area, "plan", text)
        owed.push(text)
        damages += 1
      }
      2 => {
        tab.click("Flip elbow")
        expect json.try_decode<Plan>(tab.stored(:unsent, "plan") else "") is not none
      }
      3 => {
        open_example(tab, "Empty cell")
        if tab.is_visible("Replace it") { tab.click("Replace it") }
      }
      4 => if tab.is_enabled("Undo") { tab.click("Undo") }
      5 => tab.reload()
      else => if not owed.is_empty() { download(tab, edit owed) }
    }

    expect tabs.all(it => has_offer(it) == not owed.is_empty())
  }

  while not owed.is_empty() { download(tabs[0], edit owed) }
  tabs[1].reload()
  expect not tabs.any(has_offer)
}

fn download(tab: BrowserTab, edit owed: List<Text>) {
  tab.click("Download it")
  body = tab.downloads().last()?.body else panic("nothing was downloaded")
  _ = owed.remove(owed.find_where(text => text.bytes == body) else panic("that text wasn't owed"))
}

test "an edit can't erase it when the browser has no room for both" {
  tab = open_after(:unsent, "plan", "nonsense")
  tab.set_storage_full(true)
  tab.click("Flip elbow")
  tab.reload()
  tab.click("Download it")
  expect tab.downloads().map(file => file.text()) == ["nonsense"]
}

test "one that an older version had already saved over is on offer too" {
  tab = open_after(each(TabStorageArea.unsent, :local), "plan.unread", "nonsense")
  tab.click("Download it")
  expect tab.downloads().map(file => file.text()) == ["nonsense"] and not has_offer(tab)
}

test "a double-click discards just one, and leaves her own plan alone" {
  tab = open_with(three_together())
  tab.store(:local, "plan", "one")
  tab.store(:unsent, "plan.unread", "another")
  tab.double_click("Discard it")
  tab.reload()
  expect has_offer(tab) and saved_plan(tab) == three_together()
}
