// The plan that's open, and all that follows from it.
import storage
import extra/undo { History }
import ../rules/plan { Cell, Plan }
import ../rules/arm { Side }
import ../rules/examples { Example }
import ../rules/film { with_waits, without_waits }
import ../rules/review { Review }
import ../rules/spans { Span, track }

live saved = storage.slot("plan", Example.near_miss.plan(), on.outside_change: @history.clear())
var history = History<Plan>.new()

pub live plan = @saved.value
pub live can_undo = @history.can_undo()
pub live can_redo = @history.can_redo()

// The review only reads the cell, so dragging a delay doesn't compare all of the poses again.
pub live cell = @plan.cell
pub live review = Review(@cell)
pub live jam = @review.jam()

pub live unguarded = without_waits(@review, @plan.delays)
pub live unguarded_approach = @unguarded.closest_approach(@review)

// What the timeline shows. A rejected plan has no cycle, so it shows the programs as they're
// written.
pub live film = with_waits(@review, @plan.delays) else @unguarded

live amber_track = track(@film, @review.waits, @plan.delays, :amber)
live blue_track = track(@film, @review.waits, @plan.delays, :blue)

pub fn track_of(side: Side) -> List<Span> {
  if side == :amber { @amber_track } else { @blue_track }
}

// Saves a new version of the plan, as one step for Undo.
pub fn change(take next: Plan) {
  if next == @saved.value { return }
  @history.record(@saved.value)
  @saved.set(next)
}

pub fn change_cell(make_change: fn(edit Cell)) {
  var next = copy @plan
  make_change(edit next.cell)
  change(next)
}

pub fn undo() {
  var version = copy @saved.value
  if @history.undo(edit version) { @saved.set(version) }
}

pub fn redo() {
  var version = copy @saved.value
  if @history.redo(edit version) { @saved.set(version) }
}
