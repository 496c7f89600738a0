// What the engineer has picked out to edit.
import ./document

type Item = nothing | delay(id: Int)

var item = Item.nothing

// Undo or another tab may have removed what was picked, and then this is none.
pub live delay = if @item is :delay(id) { document.plan.delay(id) } else { none }

pub fn pick_delay(id: Int) { @item = :delay(id) }
pub fn clear() { @item = :nothing }
