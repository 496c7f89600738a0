// A map of every pose of one arm against every pose of the other. A cycle is a line across it from
// the bottom left to the top right, and the waits are what steer that line round the zones.
import browser
import ../rules/clashes { Clashes, Progress }
import ../rules/film { Film }
import ../rules/labels { Box, Label, lay_out }
import ../rules/program { ticks_a_second }
import ../rules/zone_number { number_at }
import ../rules/zones { Zone }
import ../state/document
import ../state/outlines
import ../state/playback
import ../words { seconds }

live clashes = squares(document.review.clashes)
live columns = document.review.amber.samples.size
live rows = document.review.blue.samples.size

pub view PoseMap() {
  <section class="pose-map panel" aria-label="Every pose against every pose">
    <h2>"Every pose against every pose"</h2>
    <span class="axis blue">"Blue's program →"</span>
    <div
      class="plot"
      role="application"
      aria-label="The map of poses. The arrow keys pick a pair."
      tabindex="0"
      on.keydown={step_peek(event)}
      on.blur={outlines.peek_at(none)}
      on.pointermove={outlines.peek_at(poses_under(event))}
      on.pointerleave={outlines.peek_at(none)}
    >
      <Plot/>
      <Names/>
    </div>
    <span class="axis amber">"Amber's program →"</span>
    <Caption/>
  </section>
}

// Each pair of poses is a square of size 1, with its numbers at its middle.
view Plot() {
  <svg
    viewBox="-0.5 {0.5 - F64(@rows)} {@columns} {@rows}"
    preserveAspectRatio="none"
    role="img"
    aria-label="The clashing poses, their zones, and the cycle's way round them"
  >
    <g transform="scale(1 -1)">
      for index, zone in document.review.waits.zones key index {
        <path class="zone" d={box(zone)}/>
      }
      <path class="clashes" d={@clashes} transform="translate(-0.5 -0.5)"/>
      <path class="unguarded" d={line(document.unguarded)}/>
      if document.jam is none { <path class="cycle" d={line(document.film)}/> }
      <path class="now" class.jammed={document.jam is not none} d={dot(playback.progress)}/>
      if outlines.peek is some(peek) { <path class="peek" d={dot(peek)}/> }
    </g>
  </svg>
}

// The names keep their size as the map shrinks, so which of them have room depends on its pixels.
view Names() {
  var area = Box { left: 0, top: 0, right: 0, bottom: 0 }
  live zones = document.review.waits.zones
  live choices: List<List<Label>> =
    List.filled_by(@zones.size, index => [label_for(@zones[index], number_at(index).name(), @area)])

  fn measure(element: HTMLElement) {
    ResizeObserver(_ => @area = Box {
      left: 0,
      top: 0,
      right: element.client_width,
      bottom: element.client_height,
    }).observe(element)
  }

  <div class="zone-names" on.mount={measure(element)}>
    for index, label in lay_out(@choices, @area, []) key index {
      box = label?.box else continue
      <span class="zone-name" style.left="{box.left}px" style.top="{box.top}px">
        {number_at(index).name()}
      </span>
    }
  </div>
}

// In pixels, for the widest of the fonts that a device might use.
const letter_width = 8
const name_height = 12

// A name stands on its zone's top left corner, or as near as it can while it's all on the map.
fn label_for(zone: Zone, name: Str, area: Box) -> Label {
  width = letter_width * name.size
  left = min(area.right * zone.amber.first / @columns, area.right - width)
  bottom = max(area.bottom * (@rows - 1 - zone.blue.last) / @rows, name_height)
  Label { box: Box { left, top: bottom - name_height, right: left + width, bottom } }
}

view Caption() {
  if outlines.peek is some(peek) {
    verdict = if document.review.clashes.has(peek.amber, peek.blue) { "too close" } else { "clear" }
    <p class="caption">"Amber at {seconds(peek.amber)}, Blue at {seconds(peek.blue)}: {verdict}"</p>
  } else {
    <p class="caption">
      <span class="clash-key">"Too close"</span>
      <span class="cycle-key">"This cycle"</span>
      <span class="unguarded-key">"With no waits"</span>
    </p>
  }
}

fn poses_under(pointer: PointerEvent) -> Progress {
  Progress {
    amber: (pointer.x / pointer.width * F64(@columns)).to_int_clamped(0, @columns - 1),
    blue: ((1.0 - pointer.y / pointer.height) * F64(@rows)).to_int_clamped(0, @rows - 1),
  }
}

// The keys start from the poses that the arms are in, and go a second at a time with Shift.
fn step_peek(key: KeyEvent) {
  if key.ctrl or key.alt or key.meta { return }
  (across, up) = match key.key {
    "ArrowLeft" => (-1, 0)
    "ArrowRight" => (1, 0)
    "ArrowDown" => (0, -1)
    "ArrowUp" => (0, 1)
    else => return
  }

  key.prevent_default()
  key.stop_propagation()
  from = outlines.peek else playback.progress
  ticks = if key.shift { ticks_a_second } else { 1 }
  outlines.peek_at(Progress {
    amber: (from.amber + across * ticks).clamp(0, @columns - 1),
    blue: (from.blue + up * ticks).clamp(0, @rows - 1),
  })
}

fn dot(at: Progress) -> Text { "M {at.amber} {at.blue} h 0" }

fn line(film: Film) -> Text {
  "M " + film.frames.map(at => "{at.amber} {at.blue}").join(" L ")
}

fn box(zone: Zone) -> Text {
  (left, right) = (F64(zone.amber.first) - 0.5, F64(zone.amber.last) + 0.5)
  (bottom, top) = (F64(zone.blue.first) - 0.5, F64(zone.blue.last) + 0.5)
  "M {left} {bottom} H {right} V {top} H {left} Z"
}

// Draws each unbroken run of clashes as one rectangle, since there may be many thousands of them.
fn squares(pairs: Clashes) -> Text {
  var path = ""
  for amber, row in pairs.rows {
    for blue, is_clash in row {
      if not is_clash { continue }
      if not pairs.has(amber, blue - 1) { path.add("M {amber} {blue} h 1 ") }
      if not pairs.has(amber, blue + 1) { path.add("V {blue + 1} h -1 Z ") }
    }
  }

  path
}

expect squares(Clashes { rows: [[false, true, true], [true, false, false]] })
  == "M 0 1 h 1 V 3 h -1 Z M 1 0 h 1 V 1 h -1 Z "
