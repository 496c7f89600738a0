// What the engineer writes for one arm: its keyframes, and which of them are welds.
import json { Json }
import ./arm { Elbow, Spot }

// All time is counted in ticks, and an arm's pose is sampled once a tick.
pub const ticks_a_second = 10

// Every pose of one arm is compared with every pose of the other each time that a keyframe is
// dragged, so these limits keep the page quick.
pub const most_keyframes = 30
pub const longest_program = 60 * ticks_a_second

pub const shortest_travel = 3
pub const longest_travel = 80
pub const longest_spot_weld = 30

pub type Travel = Int where shortest_travel <= it <= longest_travel
pub type SpotWeld = Int where 0 <= it <= longest_spot_weld

// The arm takes `travel` ticks to get to the spot, and welds all the way if it's a seam. It then
// welds in place for `spot_weld` ticks.
pub data Keyframe { spot: Spot, travel: Travel, is_seam: Bool = false, spot_weld: SpotWeld = 0 }
pub Keyframe is Json

pub fn Keyframe.duration(self) -> Int { @travel + @spot_weld }

// A plain move, with a comfortable time for its length: half a second, and one more for each 2 m.
pub fn keyframe_between(from: Spot, to: Spot) -> Keyframe {
  ticks = 5.0 + from.point().distance_to(to.point()) / 200.0
  Keyframe { spot: to, travel: ticks.round().to_int_clamped(shortest_travel, longest_travel) }
}

// A program is a cycle. Its last keyframe is the arm's home, so that's where it starts too.
pub data Program { elbow: Elbow, keyframes: List<Keyframe> } where fits(keyframes)
pub Program is Json

pub fn fits(keyframes: [Keyframe]) -> Bool {
  1 <= keyframes.size <= most_keyframes
    and keyframes.sum(keyframe => keyframe.duration()) <= longest_program
}

pub fn Program.home(self) -> Int { @keyframes.size - 1 }
pub fn Program.duration(self) -> Int { @departure(@keyframes.size) }

// The tick at which the arm sets out for a keyframe, and the one at which it gets there.
pub fn Program.departure(self, index: Int) -> Int {
  require 0 <= index <= @keyframes.size
  claim never panics

  @keyframes[..index].sum(keyframe => keyframe.duration())
}

pub fn Program.arrival(self, index: Int) -> Int {
  require 0 <= index < @keyframes.size
  claim never panics

  @departure(index) + @keyframes[index].travel
}

// An arm is at a keyframe on arriving there, and after it when its spot weld ends.
pub type Place = at(index: Int) | after(index: Int)

// The place that the arm has got to at this tick, if any. The cycle begins at home.
pub fn Program.place(self, tick: Int) -> Place? {
  claim (result is not none) == @has_place(tick)

  if tick == 0 { return :at(@home()) }
  for index in 0..@keyframes.size {
    if tick == @arrival(index) { return :at(index) }
    if tick == @departure(index + 1) { return :after(index) }
  }

  none
}

pub spec fn Program.has_place(self, tick: Int) -> Bool {
  tick == 0
    or any index in 0..@keyframes.size { tick == @arrival(index) or tick == @departure(index + 1) }
}

// Where the arm comes from, on its way to a keyframe.
pub fn Program.spot_before(self, index: Int) -> Spot {
  @keyframes[if index == 0 { @home() } else { index - 1 }].spot
}
