// The plan that's open, and all that follows from it.
import storage
import extra/undo { History }
import widgets/toasts
import ../rules/arm { Side }
import ../rules/examples { Example }
import ../rules/film { with_waits, without_waits }
import ../rules/listing { listing_for }
import ../rules/numbering { Numbering, needs_warning, numbering_of }
import ../rules/plan { Cell, Plan, Refusal }
import ../rules/review { Review }
import ../rules/spans { Span, track }
import ../words

// The plan is kept in :unsent, which outlasts a crash. One that an older version of the page left
// in :local stands in until the first change.
live older = storage.slot("plan", Example.near_miss.plan())
live saved = storage.slot("plan", @older.value, area: :unsent, on.outside_change: start_afresh())
var history = History<Plan>.new()

// A draft keeps the saved plan's numbering, since it would be slow to find those zones again.
data Draft { plan: Plan, settled_numbering: Numbering }

// What a drag has made of the plan so far, or why it can't go on.
var draft: Draft? = none
var refusal: Refusal? = none

// How often the keyframes have been given other numbers by a reorder, or may have been by another
// tab. An edit knows its keyframe by number, so one that's under way can't go on past that.
pub var renumberings = 0

pub live settled = @saved.value
pub live has_saved_plan = @saved.found is not none or @older.found is not none
pub live plan = @draft?.plan else @settled
pub live has_draft = @draft is not none
pub live can_undo = @history.can_undo()
pub live can_redo = @history.can_redo()

// The review only reads the cell, so dragging a delay doesn't compare all of the poses again.
pub live cell = @plan.cell
pub live review = Review(@cell)
pub live jam = @review.jam()

// Amber's program for its robot and then Blue's, or else neither.
pub live listings = Side.all.filter_map(side => listing_for(@review, side))

pub live unguarded = without_waits(@review, @plan.delays)
pub live unguarded_approach = @unguarded.closest_approach(@review)

// What the timeline shows. A rejected plan has no cycle, so it shows the programs as they're
// written.
pub live film = with_waits(@review, @plan.delays) else @unguarded

live amber_track = track(@film, @review.waits, @plan.delays, :amber)
live blue_track = track(@film, @review.waits, @plan.delays, :blue)

pub fn track_of(side: Side) -> List<Span> {
  if side == :amber { @amber_track } else { @blue_track }
}

fn save(version: Plan) { @saved.set(version) }

fn settled_numbering() -> Numbering { @draft?.settled_numbering else numbering_of(@review) }

// Saves an edit, and warns if it may have moved a choice.
pub fn change(take next: Plan) {
  before = settled_numbering()
  replace_with(next)
  if needs_warning(before, settled_numbering()) { warn_of_new_numbers() }
}

// Each warning takes the last one's place, since two would cover the switch. Only a toast that has
// a button can be taken back.
action warn_of_new_numbers() {
  restart if running

  warning = "The zones may have new numbers. Check who goes first."
  _ = await toasts.show_with_button(warning, "OK", kind: :warning, duration: 5s)
}

// Saves a plan in place of this one, as one step for Undo.
pub fn replace_with(take next: Plan) {
  drop_draft()
  if next == @settled { return }
  @history.record(@settled)
  save(next)
}

// Makes a change, or else tells the person why it can't be made and returns false.
pub fn attempt(changed: fn(Plan) -> Plan fails Refusal) -> ignorable Bool {
  drop_draft()
  preview(changed)
  is_allowed = @has_draft
  keep_draft()
  is_allowed
}

pub fn change_cell(make_change: fn(edit Cell)) {
  var next = copy @settled
  make_change(edit next.cell)
  change(next)
}

pub fn choose(number: Int, first: Side?) { change(@settled.with_choice(number, first)) }

pub fn reorder(side: Side, from: Int, to: Int) {
  change(@settled.with_keyframe_moved(side, from, to))
  @renumberings += 1
}

// Shows a change to the saved plan without saving it. If it's refused, the last draft stays.
pub fn preview(changed: fn(Plan) -> Plan fails Refusal) {
  @refusal = none
  next = changed(@settled) catch reason {
    @refusal = reason
    return
  }

  @draft = Draft { plan: next, settled_numbering: settled_numbering() }
}

pub fn keep_draft() {
  if @refusal is some(reason) { toasts.show(words.refusal(reason), kind: :warning) }
  change(@plan)
}

pub fn drop_draft() { (@draft, @refusal) = (none, none) }

pub fn undo() {
  drop_draft()
  var version = copy @settled
  if @history.undo(edit version) { save(version) }
}

pub fn redo() {
  drop_draft()
  var version = copy @settled
  if @history.redo(edit version) { save(version) }
}

// Another tab has saved the plan, and an Undo here would erase its work.
fn start_afresh() {
  drop_draft()
  @history.clear()
  @renumberings += 1
}
