// What's marked on the floor and the car: the shared spaces, each gun's path, and its welds.
import ../rules/arm { Side, link_radius }
import ../rules/motion { Sample }
import ../rules/zones { Zone }
import ../state/document
import ../state/playback
import ./robot { pair, skeleton }

// The space that a zone is about is where both arms sweep, each on its own stretch. One arm's sweep
// is drawn through a mask of the other's, which leaves just that.
pub view SharedSpace(index: Int, zone: Zone) {
  live holder = Side.all.first_where(side => zone.stretch(side).has(playback.progress.of(side)))

  <mask
    id="swept-{index}"
    maskUnits="userSpaceOnUse"
    x="-3000"
    y="-3000"
    width="6000"
    height="6000"
  >
    <Swept side={:blue} zone={zone}/>
  </mask>
  <g class="shared {@holder?.name else "empty-zone"}" mask="url(#swept-{index})">
    <Swept side={:amber} zone={zone}/>
  </g>
}

view Swept(side: Side, zone: Zone) {
  live stretch = zone.stretch(side)
  live samples: List<Sample> =
    document.review.motion(side).samples[@stretch.first..@stretch.last + 1]
  live sweep = @samples.map(sample => sample.sweep).max() else 0.0

  <path
    class="swept"
    d={@samples.map(sample => skeleton(sample.shape)).join(" ")}
    stroke-width={2.0 * (link_radius + @sweep) + document.review.clearance}
  />
}

pub view GunPath(side: Side) {
  live program = document.cell.program(side)
  live guns = document.review.motion(side).samples.map(sample => pair(sample.shape.gun))

  <g class="gun-path {side.name}">
    <path class="travel" d="M {@guns.join(" L ")}"/>
    for index, keyframe in @program.keyframes key index {
      if keyframe.is_seam {
        <path
          class="seam"
          d="M {pair(@program.spot_before(index).point())} L {pair(keyframe.spot.point())}"
        />
      }
      if keyframe.spot_weld > 0 {
        <circle class="spot" cx={keyframe.spot.x} cy={keyframe.spot.y} r="108"/>
      }
    }
  </g>
}

// The welding that has been done by now.
pub view Beads(side: Side) {
  <path class="beads" d={beads(side, playback.progress.of(side))}/>
}

fn beads(side: Side, progress: Int) -> Text {
  motion = document.review.motion(side)
  var path = ""
  for pose, is_weld in motion.route.welds[..progress] {
    (from, to) = (motion.samples[pose].shape.gun, motion.samples[pose + 1].shape.gun)
    if is_weld { path.add("M {pair(from)} L {pair(to)} ") }
  }

  path
}

// A tag at each place where an arm stops if a zone ahead of it is taken.
pub view Gates(side: Side) {
  for pose, names in zones_by_gate(side) key pose {
    sample = document.review.motion(side).samples.get(pose) else continue
    label = names.join(" ")
    width = 60 + 50 * label.size
    <g class="gate" transform="translate({pair(sample.shape.gun)})">
      <path d="M 0 0 L 150 {-130 * side.facing}"/>
      <rect x="120" y={-160 * side.facing - 62} width={width} height="124" rx="26"/>
      <text x={120 + width / 2} y={-160 * side.facing}>{label}</text>
    </g>
  }
}

fn zones_by_gate(side: Side) -> Map<Int, List<Text>> {
  var names = Map<Int, List<Text>>()
  for index, zone in document.review.waits.zones {
    names.get_or_insert(zone.stretch(side).gate(), []).push("Z{index + 1}")
  }

  names
}
