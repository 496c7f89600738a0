// The plan that's saved in the browser, and the steps that Undo and Redo go through. The rest of
// the page changes it by way of edits.stet.
import storage
import extra/undo { History }
import ../rules/examples { Example }
import ../rules/plan { Plan }
import ./draft

// The plan is kept in :unsent, which outlasts a crash. One that an older version of the page left
// in :local stands in until the first change.
live older = storage.slot("plan", Example.near_miss.plan())
live slot = storage.slot("plan", @older.value, area: :unsent, on.outside_change: start_afresh())
var history = History<Plan>.new()

// How often another tab has saved the plan.
pub var outside_changes = 0

pub live plan = @slot.value
pub live was_found = @slot.found is not none or @older.found is not none
pub live can_undo = @history.can_undo()
pub live can_redo = @history.can_redo()

fn store(version: Plan) { @slot.set(version) }

// Saves a plan in place of this one, as one step for Undo.
pub fn replace_with(take next: Plan) {
  if next == @plan { return }
  @history.record(@plan)
  store(next)
}

pub fn undo() {
  var version = copy @plan
  if @history.undo(edit version) { store(version) }
}

pub fn redo() {
  var version = copy @plan
  if @history.redo(edit version) { store(version) }
}

// Another tab has saved the plan, and a draft or an Undo here would erase its work.
fn start_afresh() {
  draft.drop()
  @history.clear()
  @outside_changes += 1
}
