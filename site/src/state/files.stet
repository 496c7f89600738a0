// Opening an example or a file in place of the plan, and saving the plan or its programs as a file.
import browser
import json
import widgets/dialog
import widgets/toasts
import ../robot_text { robot_text }
import ../rules/examples { Example }
import ../rules/plan { Plan }
import ./document
import ./edits
import ./playback
import ./selection

// The plan that was last downloaded, or opened from a file.
var on_disk: Plan? = none

live is_only_copy =
  @on_disk != document.plan and not Example.all.any(example => example.plan() == document.plan)

pub action open_example(example: Example) {
  queue if running

  if await may_replace_with(example.plan(), example.title) { open(example.plan(), example.title) }
}

pub action open_file(file: File) {
  queue if running

  text = (await Files.read_text(file)) else ""
  if json.try_decode<Plan>(text) is some(plan) {
    if not await may_replace_with(plan, Files.name(file)) { return }
    open(plan, Files.name(file))
    @on_disk = plan
  } else {
    toasts.show("{Files.name(file)} isn't a plan that this page can open.", kind: :error)
  }
}

pub fn download() {
  Files.download(File([json.pretty(json.encode(document.plan))], "welding-plan.json"))
  @on_disk = document.plan
}

// The plan can't be opened from this file, so it doesn't count as a copy.
pub fn download_programs() {
  Files.download(File([document.listings.map(robot_text).join("")], "programs.txt"))
}

fn may_replace_with(plan: Plan, name: Str) -> Bool {
  if not @is_only_copy or plan == document.plan { return true }
  await dialog.confirm(
    "Replace your plan with {name}?",
    detail: "This may be your only copy of it. Undo can bring it back, but not once this page has been closed or reloaded, or the plan has been changed in another tab.",
    accept: "Replace it",
    decline: "Keep it",
    is_destructive: true,
  )
}

fn open(take plan: Plan, name: Str) {
  if plan != document.plan {
    toasts.show("Opened {name}. Undo brings back your last plan.")
  }

  edits.open(plan)
  selection.clear()
  playback.seek_first_wait()
}
