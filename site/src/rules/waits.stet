// The waits that a set of zones calls for, and the search for any way that they could jam.
import ./arm { Side }
import ./clashes { Progress }
import ./route { Route }
import ./zone_number { ZoneNumber, number_at }
import ./zones { Zone, add, is_free, keeps_to_places, shared_zone }

// Each arm waits at the gate of a zone for as long as the other is inside it.
pub data Waits { amber: Route, blue: Route, zones: List<Zone> }

pub fn Waits.route(self, side: Side) -> read Route {
  if side == :amber { @amber } else { @blue }
}

pub fn Waits.numbers(self) -> List<ZoneNumber> { List.filled_by(@zones.size, number_at) }

// Both the code and its claims look zones up by these two, so each has a claim of its own.
pub fn Waits.has_zone(self, number: ZoneNumber) -> Bool {
  claim result == (1 <= Int(number) <= @zones.size)

  number.is_among(@zones.size)
}

pub fn Waits.zone(self, number: ZoneNumber) -> Zone {
  claim if @has_zone(number) { result == @zones[Int(number) - 1] }

  @zones[number.index()]
}

pub fn Waits.is_finished(self, amber: Int, blue: Int) -> Bool {
  amber == @amber.last_pose() and blue == @blue.last_pose()
}

// There's work left, but neither arm can ever take another step.
pub fn Waits.is_jammed(self, amber: Int, blue: Int) -> Bool {
  can_amber_go = amber < @amber.last_pose() and is_free(@zones, amber + 1, blue)
  can_blue_go = blue < @blue.last_pose() and is_free(@zones, amber, blue + 1)
  not (can_amber_go or can_blue_go or @is_finished(amber, blue))
}

// Whether some pattern of delays brings the arms to these two poses at the same time. Either arm
// may be held for any time, so that's any order of single steps that never shares a zone.
pub spec fn can_reach(zones: [Zone], amber: Int, blue: Int) -> Bool {
  decreases max(amber + blue + 1, 0)

  if amber < 0 or blue < 0 or not is_free(zones, amber, blue) { return false }
  if amber == 0 and blue == 0 { return true }
  can_reach(zones, amber - 1, blue) or can_reach(zones, amber, blue - 1)
}

pub spec fn Waits.can_jam(self) -> Bool {
  any amber in 0..=@amber.last_pose() {
    any blue in 0..=@blue.last_pose() { can_reach(@zones, amber, blue) and @is_jammed(amber, blue) }
  }
}

// Tries every pair of poses that a delay could bring about, and returns the first that's jammed.
pub fn Waits.find_jam(self) -> Progress? {
  claim (result is not none) == @can_jam()
  claim if result is some(jam) {
    0 <= jam.amber <= @amber.last_pose()
      and 0 <= jam.blue <= @blue.last_pose()
      and can_reach(@zones, jam.amber, jam.blue)
      and @is_jammed(jam.amber, jam.blue)
  }

  var reached = List.filled(@blue.last_pose() + 1, false)
  for amber in 0..=@amber.last_pose() {
    reached = next_row(@zones, amber, reached)
    for blue, is_reached in reached {
      // If Blue's next pose can be reached too, this is no jam, and the zones needn't be searched.
      is_last_reached = is_reached and (blue + 1 == reached.size or not reached[blue + 1])
      if is_last_reached and @is_jammed(amber, blue) { return Progress { amber, blue } }
    }
  }

  none
}

// Which of Blue's poses can be reached with Amber at this one, given the same for the one before.
fn next_row(zones: [Zone], amber: Size, previous: [Bool]) -> List<Bool> {
  proved require every blue in 0..previous.size {
    previous[blue] == can_reach(zones, amber - 1, blue)
  }

  claim result.size == previous.size
  claim every blue in 0..result.size { result[blue] == can_reach(zones, amber, blue) }

  held = zones.filter(zone => zone.amber.has(amber))
  var row = List<Bool>()
  for blue, from_before in previous {
    from_beside = if blue == 0 { amber == 0 } else { row[blue - 1] }
    row.push((from_before or from_beside) and is_free(held, amber, blue))
  }

  row
}

// A zone that keeps this arm from its next pose.
pub fn Waits.zone_ahead(self, side: Side, at: Progress) -> ZoneNumber? {
  spec next_amber = if side == :amber { at.amber + 1 } else { at.amber }
  spec next_blue = if side == :blue { at.blue + 1 } else { at.blue }
  claim (result is none) == is_free(@zones, next_amber, next_blue)
  claim if result is some(number) {
    @has_zone(number) and @zone(number).holds_both(next_amber, next_blue)
  }

  (amber, blue) = if side == :amber { (at.amber + 1, at.blue) } else { (at.amber, at.blue + 1) }
  shared_zone(@zones, amber, blue)
}

// Wherever each arm could hold a zone that the other needs, this makes those two zones into one.
// Whichever arm gets there first then has both. It can't help if an arm's home is in the way.
pub fn Waits.join_tangled_zones(edit self) {
  proved require keeps_to_places(@zones, @amber, @blue)
  claim terminates
  claim keeps_to_places(@zones, @amber, @blue)
  claim @amber == old @amber and @blue == old @blue
  claim if not (old self).can_jam() { @zones == old @zones }
  claim every amber: Int, blue: Int {
    if is_free(@zones, amber, blue) { is_free(old @zones, amber, blue) }
  }

  while @find_jam() is some(jam) {
    decreases @zones.size

    one = @zone_ahead(:amber, jam) else return
    other = @zone_ahead(:blue, jam) else return
    add(edit @zones, @zone(one).joined(@zone(other)))
  }
}

// Waits that have been checked. These are the only ones that can be run.
pub type Interlock { pub readonly waits: Waits }
  claim keeps_to_places(@waits.zones, @waits.amber, @waits.blue)
  claim is_free(@waits.zones, 0, 0) and not @waits.can_jam()

pub type Verdict = accepted(Interlock) | rejected(Progress)

// A rejection has the poses at which the arms would be stuck.
pub fn check(take waits: Waits) -> Verdict {
  proved require keeps_to_places(waits.zones, waits.amber, waits.blue)
  claim (result is :rejected(_)) == (not is_free(waits.zones, 0, 0) or waits.can_jam())
  claim match result {
    :accepted(interlock) => interlock.waits == waits
    :rejected(at) => if is_free(waits.zones, 0, 0) {
      can_reach(waits.zones, at.amber, at.blue) and waits.is_jammed(at.amber, at.blue)
    } else {
      at.amber == 0 and at.blue == 0
    }
  }

  if not is_free(waits.zones, 0, 0) { return :rejected(Progress { amber: 0, blue: 0 }) }
  if waits.find_jam() is some(jam) { return :rejected(jam) }
  :accepted(Interlock { waits })
}
