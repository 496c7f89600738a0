// How an arm's program is written for its robot, as in programs.txt.
import ./rules/listing { Leg, Listing }
import ./rules/program { Program }
import ./rules/zone_number { ZoneNumber }
import ./words { in_seconds, keyframe_mark }

// Every line ends in a newline, the last one included.
pub fn robot_text(listing: Listing) -> Text {
  program = listing.program
  home = program.keyframes[program.home()].spot
  var text = "ARM {listing.side.label} {program.elbow.name} {home.x} {home.y}\n"
  text += with_zones("START", listing.starts_with)
  for leg in listing.legs {
    if not leg.takes.is_empty() { text += with_zones("TAKE", leg.takes) }
    text += motion_line(program, leg)
    if not leg.gives.is_empty() { text += with_zones("GIVE", leg.gives) }
  }

  text + "END\n"
}

fn with_zones(word: Str, zones: [ZoneNumber]) -> Text {
  "{word}{zones.map(zone => " {zone.name()}").join("")}\n"
}

fn motion_line(program: Program, leg: Leg) -> Text {
  time = in_seconds(leg.to - leg.from).to_fixed(1)
  if leg.is_spot_weld { return "SPOT {time}\n" }

  keyframe = program.keyframes[leg.keyframe]
  word = if keyframe.is_seam { "SEAM" } else { "MOVE" }
  "{word} {keyframe_mark(program, leg.keyframe)} {keyframe.spot.x} {keyframe.spot.y} {time}\n"
}
