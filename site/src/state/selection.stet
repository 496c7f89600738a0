// What the engineer has picked out to edit.
import ../rules/arm { Side }
import ./document

type Item = nothing | delay(id: Int) | keyframe(index: Int)

// The arm whose program is being edited.
pub var side = Side.amber
var item = Item.nothing

// Undo or another tab may have removed what was picked, and then these are none.
pub live delay = if @item is :delay(id) { document.plan.delay(id) } else { none }

pub live keyframe = match @item {
  :keyframe(index) if index <= document.cell.program(@side).home() => some(index)
  else => none
}

pub fn is_keyframe(arm: Side, index: Int) -> Bool { @side == arm and @keyframe == index }

pub fn pick_arm(arm: Side) { (@side, @item) = (arm, :nothing) }
pub fn pick_delay(id: Int) { @item = :delay(id) }
pub fn pick_keyframe(arm: Side, index: Int) { (@side, @item) = (arm, :keyframe(index)) }
pub fn clear() { @item = :nothing }
