// All that the engineer has made. This is what's saved, and what Undo goes back through.
import json { Json }
import ./arm { Side }
import ./delay { Delay }
import ./program { Keyframe, Program, fits, most_keyframes }
import ./turns { Choices }
import ./zone_number { ZoneNumber }

// The air to keep between the arms, in millimeters.
pub const widest_clearance = 400
pub type Clearance = Int where 0 <= it <= widest_clearance

// The part of a plan that the zones and waits come from.
pub data Cell {
  amber: Program,
  blue: Program,
  clearance: Clearance = 100,
  joins_tangled_zones: Bool = false,
  stops_only_at_keyframes: Bool = false,
  goes_first: Choices = Map(),
} where is_in_reach(:amber, amber) and is_in_reach(:blue, blue)

pub Cell is Json

fn is_in_reach(side: Side, program: Program) -> Bool {
  program.keyframes.all(keyframe => side.can_reach(keyframe.spot))
}

pub fn Cell.program(self, side: Side) -> read Program {
  if side == :amber { @amber } else { @blue }
}

pub const most_delays = 12

pub data Plan { cell: Cell, delays: List<Delay> = [] }
  where delays.size <= most_delays and have_own_ids(delays)

pub Plan is Json

fn have_own_ids(delays: [Delay]) -> Bool {
  delays.all(delay => delays.count(other => other.id == delay.id) == 1)
}

// A change that would go past a limit fails with one of these.
pub type Refusal = too_many_delays | too_many_keyframes | too_long

pub fn Plan.delay(self, id: Int) -> Delay? { @delays.first_where(delay => delay.id == id) }

pub fn Plan.unused_delay_id(self) -> Size {
  var id: Size = 1
  while @delay(id) is not none { id += 1 }
  id
}

// Adds a delay, or replaces the one that has its id.
pub fn Plan.with_delay(self, delay: Delay) -> Plan {
  claim fails == (@delays.size >= most_delays and @delay(delay.id) is none)
  claim if succeeds { result.cell == @cell and result.delays.has(delay) }
  claim if succeeds {
    every other in @delays { other.id == delay.id or result.delays.has(other) }
  }

  claim if succeeds {
    every kept in result.delays { kept == delay or @delays.has(kept) }
  }

  if @delay(delay.id) is not none {
    return Plan {
      ..self,
      delays: @delays.map(other => if other.id == delay.id { delay } else { other }),
    }
  }

  if @delays.size >= most_delays { fail Refusal.too_many_delays }
  Plan { ..self, delays: @delays + [delay] }
}

pub fn Plan.without_delay(self, id: Int) -> Plan {
  claim result.cell == @cell
  claim every delay: Delay {
    result.delays.has(delay) == (@delays.has(delay) and delay.id != id)
  }

  Plan { ..self, delays: @delays.filter(delay => delay.id != id) }
}

pub fn Plan.with_clearance(self, clearance: Clearance) -> Plan {
  Plan { ..self, cell: Cell { ..@cell, clearance } }
}

pub fn Plan.with_switch(self, stops_only_at_keyframes: Bool) -> Plan {
  Plan { ..self, cell: Cell { ..@cell, stops_only_at_keyframes } }
}

pub fn Plan.with_joining(self, joins_tangled_zones: Bool) -> Plan {
  Plan { ..self, cell: Cell { ..@cell, joins_tangled_zones } }
}

// Says which arm goes first in the zone that has this number, or with none that either may.
pub fn Plan.with_choice(self, number: ZoneNumber, first: Side?) -> Plan {
  claim result.cell.goes_first.get(number) == first
  claim every other: ZoneNumber {
    other == number or result.cell.goes_first.get(other) == @cell.goes_first.get(other)
  }

  claim result == Plan { ..self, cell: Cell { ..@cell, goes_first: result.cell.goes_first } }

  var goes_first = copy @cell.goes_first
  if first is some(side) { goes_first[number] = side } else { goes_first.swap_remove(number) }
  Plan { ..self, cell: Cell { ..@cell, goes_first } }
}

// The other plan is this one with these keyframes for one arm. So an edit can't lose another
// keyframe's weld, a delay, a choice or the clearance.
spec fn Plan.becomes(self, other: Plan, side: Side, keyframes: [Keyframe]) -> Bool {
  @is_same_but_for(other, side)
    and other.cell.program(side).elbow == @cell.program(side).elbow
    and other.cell.program(side).keyframes == keyframes
}

spec fn Plan.is_same_but_for(self, other: Plan, side: Side) -> Bool {
  other.delays == @delays
    and other.cell.program(side.other()) == @cell.program(side.other())
    and other.cell.clearance == @cell.clearance
    and other.cell.joins_tangled_zones == @cell.joins_tangled_zones
    and other.cell.stops_only_at_keyframes == @cell.stops_only_at_keyframes
    and other.cell.goes_first == @cell.goes_first
}

pub fn Plan.with_keyframe(self, side: Side, index: Int, keyframe: Keyframe) -> Plan {
  spec were = @cell.program(side).keyframes
  spec wanted = were[..index] + [keyframe] + were[index + 1..]
  claim succeeds == fits(wanted)
  claim if succeeds { @becomes(result, side, wanted) }

  var keyframes = copy @cell.program(side).keyframes
  keyframes[index] = keyframe
  @with_keyframes(side, keyframes)
}

pub fn Plan.with_new_keyframe(self, side: Side, index: Int, keyframe: Keyframe) -> Plan {
  spec were = @cell.program(side).keyframes
  spec wanted = were[..index] + [keyframe] + were[index..]
  claim succeeds == fits(wanted)
  claim if succeeds { @becomes(result, side, wanted) }

  var keyframes = copy @cell.program(side).keyframes
  keyframes.insert(index, keyframe)
  @with_keyframes(side, keyframes)
}

pub fn Plan.without_keyframe(self, side: Side, index: Int) -> Plan {
  spec were = @cell.program(side).keyframes
  claim @becomes(result, side, were[..index] + were[index + 1..])

  var keyframes = copy @cell.program(side).keyframes
  _ = keyframes.remove(index)
  @with_program(side, Program { ..@cell.program(side), keyframes })
}

pub fn Plan.with_keyframe_moved(self, side: Side, from: Int, to: Int) -> Plan {
  spec were = @cell.program(side).keyframes
  spec others = were[..from] + were[from + 1..]
  claim @becomes(result, side, others[..to] + [were[from]] + others[to..])

  var keyframes = copy @cell.program(side).keyframes
  keyframes.insert(to, keyframes.remove(from))
  @with_program(side, Program { ..@cell.program(side), keyframes })
}

pub fn Plan.with_elbow_flipped(self, side: Side) -> Plan {
  claim @is_same_but_for(result, side)
  claim result.cell.program(side).keyframes == @cell.program(side).keyframes
  claim result.cell.program(side).elbow != @cell.program(side).elbow

  program = @cell.program(side)
  @with_program(side, Program {
    ..program,
    elbow: if program.elbow == :left { :right } else { :left },
  })
}

fn Plan.with_keyframes(self, side: Side, take keyframes: List<Keyframe>) -> Plan {
  if keyframes.size > most_keyframes { fail Refusal.too_many_keyframes }
  if not fits(keyframes) { fail Refusal.too_long }
  @with_program(side, Program { ..@cell.program(side), keyframes })
}

fn Plan.with_program(self, side: Side, take program: Program) -> Plan {
  cell = if side == :amber {
    Cell { ..@cell, amber: program }
  } else {
    Cell { ..@cell, blue: program }
  }

  Plan { ..self, cell }
}
