// How times and activities are written on the page.
import ./rules/arm { Side }
import ./rules/plan { Refusal, most_delays }
import ./rules/program { Program, longest_program, most_keyframes, ticks_a_second }
import ./rules/sheet { reservation, taken_with }
import ./rules/spans { Activity, Span }
import ./rules/waits { Waits }
import ./rules/zone_number { ZoneNumber }

pub fn in_seconds(ticks: Int) -> F64 { F64(ticks) / F64(ticks_a_second) }

pub fn seconds(ticks: Int) -> Text { "{in_seconds(ticks).to_fixed(1)} s" }

pub fn signed_seconds(ticks: Int) -> Text {
  (if ticks < 0 { "−" } else { "+" }) + seconds(ticks.abs())
}

// The time of the tick that a moment is in.
pub fn clock(moment: F64) -> Text { seconds(moment.floor().to_int_clamped()) }

pub fn doing(activity: Activity?) -> Text {
  match activity {
    some(:moving) => "Moving"
    some(:welding) => "Welding"
    some(:delayed(_)) => "Delayed"
    some(:waiting(zone)) => "Waiting for zone {zone}"
    none => "Home"
  }
}

pub fn from_to(start: Int, length: Int) -> Text {
  "from {seconds(start)} to {seconds(start + length)}"
}

pub fn span(bar: Span) -> Text { "{doing(bar.activity)} {from_to(bar.start, bar.length)}" }

// When an arm has a zone, as in "1.0 s to 3.1 s, with Z3 and Z4". If it stops only at the keyframes
// of a program that it's `taught`, each time has its place.
pub fn reserved(waits: Waits, side: Side, zone: ZoneNumber, taught: Program? = none) -> Text {
  times = reservation(waits, side, waits.zone(zone))
  from = times.asks_at.map(tick => time_and_place(tick, taught)) else "The start"
  to = times.gives_back_at.map(tick => time_and_place(tick, taught)) else "the end"
  others = taken_with(waits, side, zone).map(other => other.name())
  if others.is_empty() { "{from} to {to}" } else { "{from} to {to}, with {listed(others)}" }
}

fn time_and_place(tick: Int, taught: Program?) -> Text {
  program = taught else return seconds(tick)
  match program.place(tick) else panic("a grown zone starts and ends at places") {
    :at(index) => "{seconds(tick)} (at {keyframe_mark(program, index)})"
    :after(index) => "{seconds(tick)} (after {keyframe_mark(program, index)})"
  }
}

fn listed(names: [Text]) -> Text {
  last = names.size - 1
  if last == 0 { names[0] } else { "{names[..last].join(", ")} and {names[last]}" }
}

pub fn keyframe_name(program: Program, index: Int) -> Text {
  if index == program.home() { "Home" } else { "Keyframe {index + 1}" }
}

// What's written in a keyframe's circle.
pub fn keyframe_mark(program: Program, index: Int) -> Text {
  if index == program.home() { "H" } else { "{index + 1}" }
}

pub fn job(program: Program, index: Int) -> Text {
  keyframe = program.keyframes[index]
  match (keyframe.is_seam, keyframe.spot_weld > 0) {
    (true, true) => "Seam and spot weld"
    (true, false) => "Seam"
    (false, true) => "Spot weld"
    (false, false) => if index == program.home() { "Back home" } else { "Move" }
  }
}

pub fn degrees(angle: F64) -> Text { "{angle.round().to_int_clamped()}°".replace("-", "−") }

pub fn refusal(reason: Refusal) -> Text {
  match reason {
    :too_many_delays => "A plan can have at most {most_delays} delays."
    :too_many_keyframes => "An arm can have at most {most_keyframes} keyframes."
    :too_long => "An arm's program can take at most {seconds(longest_program)}."
  }
}

expect seconds(125) == "12.5 s" and clock(9.9) == "0.9 s"
expect signed_seconds(0) == "+0.0 s" and signed_seconds(-3) == "−0.3 s"
expect listed(["Z1"]) == "Z1" and listed(["Z1", "Z2", "Z5"]) == "Z1, Z2 and Z5"
