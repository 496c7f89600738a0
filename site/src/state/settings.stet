// Changing the clearance, the switch, the joining of zones and who goes first.
import ../rules/arm { Side }
import ../rules/plan { Clearance }
import ../rules/zone_number { ZoneNumber }
import ./edits

pub fn preview_clearance(clearance: Clearance) {
  edits.preview(plan => plan.with_clearance(clearance))
}

pub fn stop_only_at_keyframes(is_on: Bool) { edits.apply(plan => plan.with_switch(is_on)) }
pub fn join_zones(is_on: Bool) { edits.apply(plan => plan.with_joining(is_on)) }
pub fn choose(zone: ZoneNumber, first: Side?) { edits.apply(plan => plan.with_choice(zone, first)) }
