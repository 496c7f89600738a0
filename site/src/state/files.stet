// Opening an example or a file in place of the plan, and saving the plan as a file.
import browser
import json
import widgets/toasts
import ../rules/examples { Example }
import ../rules/plan { Plan }
import ./document
import ./playback
import ./selection

pub fn open_example(example: Example) { open(example.plan(), example.title) }

pub action open_file(file: File) {
  queue if running

  text = (await Files.read_text(file)) else ""
  if json.try_decode<Plan>(text) is some(plan) {
    open(plan, Files.name(file))
  } else {
    toasts.show("{Files.name(file)} isn't a plan that this page can open.", kind: :error)
  }
}

pub fn download() {
  Files.download(File([json.pretty(json.encode(document.plan))], "welding-plan.json"))
}

fn open(take plan: Plan, name: Str) {
  if plan != document.plan {
    toasts.show("Opened {name}. Undo brings back your last plan.")
  }

  document.change(plan)
  selection.clear()
  playback.seek_first_wait()
}
