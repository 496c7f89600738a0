import json
import test_tabs { BrowserTab, TabStorageArea, css, open_blank_tab, open_tab, wait }
import ./helpers { hold_slider, open_after, open_example, saved_plan, sliders, switch, total }
import ./rules/examples { Example }
import ./rules/plan { Plan }
import ./state/commands

with test_tabs

test "the page opens on the first wait" {
  expect open_tab("/").texts(css(".clock")) == ["4.5 s of 13.5 s"]
}

test "opening an example can be undone and redone, and lasts through a reload" {
  tab = open_tab("/")
  expect tab.is_disabled("Undo") and tab.is_disabled("Redo")
  open_example(tab, "Empty cell")
  open_example(tab, "Empty cell")
  expect tab.texts(css(".clock")) == ["0.0 s of 1.0 s"]
  tab.click("Undo")
  expect tab.has_text(css(".clock"), "of 13.5 s") and tab.is_disabled("Undo")
  tab.click("Redo")
  tab.reload()
  expect tab.texts(css(".clock")) == ["0.0 s of 1.0 s"]
}

test "a look at an example doesn't cost a person the plan that they've made" {
  tab = open_tab("/")
  tab.click("Add keyframe")
  mine = saved_plan(tab)
  open_example(tab, "Sunroof standoff")
  tab.reload()
  expect saved_plan(tab) == mine
}

// Opens one of the examples, or else a file that has the crowded one with no clearance.
fn open_another(tab: BrowserTab, example: Example?) -> Plan {
  if example is some(it) {
    open_example(tab, it.title)
    return it.plan()
  }

  var plan = Example.crowded.plan()
  plan.cell.clearance = 0
  tab.add_file("other.json", "application/json", json.encode(plan).bytes)
  tab.type(css("input[type=file]"), "other.json")
  plan
}

test "whatever is opened, a plan that has no other copy is only replaced if the person agrees" {
  set_time_limit(120s)
  (example, edit_button) =
    (Example.all.get(each(0..=Example.all.size)), each("Flip elbow", "Delay Blue at the playhead"))

  tab = open_tab("/")
  tab.click(edit_button)
  mine = saved_plan(tab)
  _ = open_another(tab, example)
  expect saved_plan(tab) == mine
  tab.click("Keep it")
  expect saved_plan(tab) == mine
  other = open_another(tab, example)
  tab.click("Replace it")
  expect saved_plan(tab) == other
  tab.click("Undo")
  expect saved_plan(tab) == mine
}

const question_detail = "This may be your only copy of it. Undo can bring it back, but not once this page has been closed or reloaded, or the plan has been changed in another tab."

test "the question says when Undo can bring her plan back, and until then it can" {
  tab = open_tab("/")
  tab.click("Keyframe 7")
  tab.type("x in mm", "1234")
  open_example(tab, "Crowded roof")
  expect tab.has_text(css("dialog"), question_detail)
  tab.click("Replace it")
  tab.click("Undo")
  expect saved_plan(tab).cell.amber.keyframes[6].spot.x == 1234
}

// What may happen before she wants her plan back, and the words that would have warned her of it.
table Meanwhile       | excuse: Str {
  edit_here           | ""
  look_away           | ""
  other_tab_reloads   | ""
  other_tab_downloads | ""
  other_tab_closes    | ""
  reload              | "reloaded"
  other_tab_edits     | "changed in another tab"
  other_tab_opens_one | "changed in another tab"
}

test "whatever happens after a plan is replaced, Undo brings it back unless the question said not" {
  set_time_limit(120s)
  meanwhile = Meanwhile.all[each(0..Meanwhile.all.size)]
  (other, tab) = (open_tab("/"), open_tab("/"))
  other.click("Flip elbow")
  mine = saved_plan(other)
  open_example(tab, "Crowded roof")
  question = tab.texts(css("dialog")).join("")
  tab.click("Replace it")
  match meanwhile {
    :edit_here => tab.click(switch)
    :look_away => {
      tab.hide()
      tab.show()
    }
    :other_tab_reloads => other.reload()
    :other_tab_downloads => other.click("Download the plan")
    :other_tab_closes => other.close()
    :reload => tab.reload()
    :other_tab_edits => other.click(switch)
    :other_tab_opens_one => open_example(other, "Empty cell")
  }

  while tab.is_enabled("Undo") { tab.click("Undo") }
  was_warned = not meanwhile.excuse.is_empty() and question.contains(meanwhile.excuse)
  expect saved_plan(tab) == mine or was_warned
}

test "a plan that has just been downloaded or opened from a file is replaced with no question" {
  tab = open_tab("/")
  tab.click("Flip elbow")
  tab.click("Download the plan")
  expect open_another(tab, none) == saved_plan(tab)
  expect open_another(tab, :empty) == saved_plan(tab)
}

// A test can't kill the browser, so this checks where the plan is put.
test "a change is saved in the area that outlasts a crash" {
  tab = open_tab("/")
  tab.click("Flip elbow")
  expect tab.stored(:unsent, "plan")
    == json.encode(Example.near_miss.plan().with_elbow_flipped(:amber))
}

test "a plan that an older version of the page saved still opens, and its changes last" {
  tab = open_blank_tab()
  tab.store(:local, "plan", json.encode(Example.empty.plan()))
  tab.visit("/")
  expect tab.count(css(".keyframe")) == 1
  tab.click("Add keyframe")
  tab.reload()
  expect tab.count(css(".keyframe")) == 2
}

test "Undo can't erase what another tab has done" {
  (one, other) = (open_tab("/"), open_tab("/"))
  open_example(one, "Crowded roof")
  open_example(other, "Empty cell")
  expect one.has_text(css(".clock"), "of 1.0 s") and one.is_disabled("Undo")
}

test "a plan that's downloaded opens again" {
  tab = open_tab("/")
  tab.click("Download the plan")
  tab.add_file("mine.json", "application/json", tab.downloads()[0].body)
  open_example(tab, "Empty cell")
  tab.type(css("input[type=file]"), "mine.json")
  expect tab.texts(css(".clock")) == ["4.5 s of 13.5 s"]
}

// A download has the plan that's shown.
fn shown_plan(tab: BrowserTab) -> Plan {
  tab.click("Download the plan")
  json.decode<Plan>(tab.downloads().last()?.text() else "")
}

test "whichever shortcut is pressed while a slider is held, the plan that's shown is saved" {
  set_time_limit(120s)
  (picked, slider) = sliders[each(0..sliders.size)]
  tab = open_tab("/")
  for command in commands.all {
    tab.click(picked)
    hold_slider(tab, slider)
    tab.press(command.keys.replace("mod", "ctrl"))
    tab.pointer_up()
    if tab.is_visible("Close") { tab.click("Close") }
    expect shown_plan(tab) == saved_plan(tab)
    while tab.is_enabled("Undo") { tab.click("Undo") }
  }
}

// Slides a finger most of the way along, until a call or the like interrupts it.
fn interrupt_slide(tab: BrowserTab, label: Str) {
  box = tab.bounding_box(label)
  tab.finger_down(label, box.width * 0.4, box.height / 2.0)
  tab.finger_move(label, box.width * 0.7, box.height / 2.0)
  tab.cancel_touch()
}

test "the clearance goes back when a touch on its slider is canceled" {
  tab = open_tab("/")
  tab.resize(390, 844)
  interrupt_slide(tab, "Clearance")
  expect tab.texts(css(".options .slider b")) == ["100 mm"] and tab.value("Clearance") == "100"
}

test "after a canceled touch on any slider, it and the page show the plan that's saved" {
  set_time_limit(120s)
  tab = open_tab("/")
  for (picked, slider) in sliders {
    tab.click(picked)
    before = tab.value(slider)
    interrupt_slide(tab, slider)
    expect shown_plan(tab) == saved_plan(tab)
    expect tab.value(slider) == before and tab.is_disabled("Undo")
  }
}

test "a file that's damaged, or that asks the impossible, is refused" {
  tab = open_tab("/")
  good = json.encode(Example.near_miss.plan())
  delay = `{"id":1,"side":"amber","at":9,"length":25}`
  bad = [
    `{}`,
    good[..50],
    good.replace(`"x":1550`, `"x":9000`),
    good.replace(`"travel":9`, `"travel":0`),
    good.replace(delay, "{delay},{delay}"),
  ]
  for index, text in bad {
    tab.add_file("bad-{index}.json", "application/json", text.bytes)
    tab.type(css("input[type=file]"), "bad-{index}.json")
    expect tab.is_visible("bad-{index}.json isn't a plan that this page can open.")
    expect tab.is_disabled("Undo")
    wait(10s)
  }
}

test "a saved plan that's damaged gives way to the example, and the page says so" {
  tab = open_after(each(TabStorageArea.unsent, :local), "plan", "nonsense")
  expect total(tab) == "13.5 s"
  expect tab.is_visible(
    "The plan that this browser had saved can't be read, so this is an example."
  )
}
