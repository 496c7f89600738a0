// All that the engineer has made. This is what's saved, and what Undo goes back through.
import json { Json }
import ./arm { Side }
import ./delay { Delay }
import ./program { Program }

// The air to keep between the arms, in millimeters.
pub const widest_clearance = 400
pub type Clearance = Int where 0 <= it <= widest_clearance

// The part of a plan that the zones and waits come from.
pub data Cell {
  amber: Program,
  blue: Program,
  clearance: Clearance = 100,
  joins_tangled_zones: Bool = false,
} where is_in_reach(:amber, amber) and is_in_reach(:blue, blue)

pub Cell is Json

fn is_in_reach(side: Side, program: Program) -> Bool {
  program.keyframes.all(keyframe => side.can_reach(keyframe.spot))
}

pub fn Cell.program(self, side: Side) -> read Program {
  if side == :amber { @amber } else { @blue }
}

pub const most_delays = 12

pub data Plan { cell: Cell, delays: List<Delay> = [] }
  where delays.size <= most_delays and have_own_ids(delays)

pub Plan is Json

fn have_own_ids(delays: [Delay]) -> Bool {
  delays.all(delay => delays.count(other => other.id == delay.id) == 1)
}
