// What a drag or a slider has made of the plan so far, which is shown but not yet saved. The rest
// of the page changes it by way of edits.stet.
import ../rules/numbering { Numbering }
import ../rules/plan { Plan, Refusal }

// A draft keeps the saved plan's numbering, since it would be slow to find those zones again.
pub data Draft { plan: Plan, saved_numbering: Numbering }

pub var current: Draft? = none

// Why the latest move was refused, if it was. The draft is then still that of an earlier move.
pub var refusal: Refusal? = none

pub fn show(take next: Draft) { (@current, @refusal) = (next, none) }
pub fn refuse(reason: Refusal) { @refusal = reason }
pub fn drop() { (@current, @refusal) = (none, none) }
