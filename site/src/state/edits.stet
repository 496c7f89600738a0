// Every way in which the page changes the plan.
//
// - `apply` makes an edit at once.
// - `preview` shows each move of a drag or a slider as a draft. `keep_draft` then makes that one
//   edit, or `drop_draft` forgets it.
// - `open`, `undo` and `redo` bring in a whole plan.
//
// Any edit is refused if it would go past a limit, and warns if it may have moved a choice to
// another space. A whole plan does neither. All but `preview` leave no draft behind.
import ../rules/numbering { Numbering, needs_warning, numbering_of }
import ../rules/plan { Plan, Refusal }
import ./document
import ./draft { Draft }
import ./saved
import ./warnings

// Returns false if the edit is refused.
pub fn apply(changed: fn(Plan) -> Plan fails Refusal) -> ignorable Bool {
  next = changed(saved.plan) catch reason {
    draft.drop()
    warnings.show_refusal(reason)
    return false
  }

  save_edit(next)
  true
}

// Each move starts from the saved plan. One that's refused leaves the last draft showing, and the
// person is only told when they let go.
pub fn preview(changed: fn(Plan) -> Plan fails Refusal) {
  plan = changed(saved.plan) catch reason { return draft.refuse(reason) }
  draft.show(Draft { plan, saved_numbering: saved_numbering() })
}

pub fn keep_draft() {
  if draft.refusal is some(reason) { warnings.show_refusal(reason) }
  save_edit(document.plan)
}

pub fn drop_draft() { draft.drop() }

pub fn open(take plan: Plan) {
  draft.drop()
  saved.replace_with(plan)
}

pub fn undo() {
  draft.drop()
  saved.undo()
}

pub fn redo() {
  draft.drop()
  saved.redo()
}

fn save_edit(take next: Plan) {
  before = saved_numbering()
  draft.drop()
  saved.replace_with(next)
  if needs_warning(before, saved_numbering()) { warnings.show_new_numbers() }
}

// With no draft, the plan that's shown is the saved one.
fn saved_numbering() -> Numbering {
  draft.current?.saved_numbering else numbering_of(document.review)
}
