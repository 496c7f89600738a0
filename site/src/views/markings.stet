// What's marked on the floor and the car: the shared spaces, each gun's path, and its welds.
import ../rules/arm { Side, link_radius }
import ../rules/labels { Box, Label, Line }
import ../rules/motion { Sample }
import ../rules/tags { Gate, margin, padding, tags }
import ../rules/zones { Zone }
import ../state/document
import ../state/playback
import ./robot { pair, skeleton }

// The space that a zone is about is where both arms sweep, each on its own stretch. One arm's sweep
// is drawn through a mask of the other's, which leaves just that.
pub view SharedSpace(index: Int, zone: Zone) {
  live holder = Side.all.first_where(side => zone.stretch(side).has(playback.progress.of(side)))

  <mask
    id="swept-{index}"
    maskUnits="userSpaceOnUse"
    x="-3000"
    y="-3000"
    width="6000"
    height="6000"
  >
    <Swept side={:blue} zone={zone}/>
  </mask>
  <g class="shared {@holder?.name else "empty-zone"}" mask="url(#swept-{index})">
    <Swept side={:amber} zone={zone}/>
  </g>
}

view Swept(side: Side, zone: Zone) {
  live stretch = zone.stretch(side)
  live samples: List<Sample> =
    document.review.motion(side).samples[@stretch.first..@stretch.last + 1]
  live sweep = @samples.map(sample => sample.sweep).max() else 0.0

  <path
    class="swept"
    d={@samples.map(sample => skeleton(sample.shape)).join(" ")}
    stroke-width={2.0 * (link_radius + @sweep) + document.review.clearance}
  />
}

pub view GunPath(side: Side) {
  live program = document.cell.program(side)
  live guns = document.review.motion(side).samples.map(sample => pair(sample.shape.gun))

  <g class="gun-path {side.name}">
    <path class="travel" d="M {@guns.join(" L ")}"/>
    for index, keyframe in @program.keyframes key index {
      if keyframe.is_seam {
        <path
          class="seam"
          d="M {pair(@program.spot_before(index).point())} L {pair(keyframe.spot.point())}"
        />
      }
      if keyframe.spot_weld > 0 {
        <circle class="spot" cx={keyframe.spot.x} cy={keyframe.spot.y} r="108"/>
      }
    }
  </g>
}

// The welding that has been done by now.
pub view Beads(side: Side) {
  <path class="beads" d={beads(side, playback.progress.of(side))}/>
}

fn beads(side: Side, progress: Int) -> Text {
  motion = document.review.motion(side)
  var path = ""
  for pose, is_weld in motion.route.welds[..progress] {
    (from, to) = (motion.samples[pose].shape.gun, motion.samples[pose + 1].shape.gun)
    if is_weld { path.add("M {pair(from)} L {pair(to)} ") }
  }

  path
}

live all_tags = tags(document.review)

pub view Gates(side: Side) {
  for tag in @all_tags if tag.gate.side == side key tag.gate.pose {
    Label { box, line: some(line) } = tag.label else continue
    <Tag gate={tag.gate} box={box} line={line}/>
  }
}

// The names are fitted to their tag, since the font is the device's own.
view Tag(gate: Gate, box: Box, line: Line) {
  (x, y) = (box.left + margin - gate.x, box.top + margin - gate.y)
  (width, height) = (box.right - box.left - 2 * margin, box.bottom - box.top - 2 * margin)

  <g class="gate" transform="translate({gate.x} {gate.y})">
    <path d="M 0 0 L {line.to_x - gate.x} {line.to_y - gate.y}"/>
    <rect x={x} y={y} width={width} height={height} rx="26"/>
    <text
      x={x + width / 2}
      y={y + height / 2}
      textLength={width - 2 * padding}
      lengthAdjust="spacingAndGlyphs"
    >
      {gate.names}
    </text>
  </g>
}

pub view TagsLeftOut() {
  live count = @all_tags.count(tag => tag.label is none)

  if @count > 0 {
    <p class="left-out">"{@count.with_noun("tag", "tags")} left out"</p>
  }
}
