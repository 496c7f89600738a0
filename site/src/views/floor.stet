// The cell in plan view.
import ../rules/arm { Side }
import ../rules/plan { widest_clearance }
import ../state/document
import ../state/double_presses
import ../state/keyframes
import ../state/outlines
import ../state/playback
import ../state/selection
import ../state/settings
import ../state/viewport { place_of, view_box }
import ../words
import ./car { Car }
import ./fields { Slider }
import ./handles { Handles, Reach }
import ./markings { Beads, Gates, GunPath, SharedSpace, TagsLeftOut }
import ./robot { Outline, Robot, Sparks, Stuck }

// The scenery has a layer of its own, so that it isn't painted again each time that an arm moves.
pub view Floor() {
  <section class="floor" aria-label="Plan view">
    <div id="floor" data-press-target="" on.dblclick={add_keyframe(event)}>
      <Scenery/>
      <Arms/>
      for side in Side.all {
        <svg
          class="handles {side.name}"
          class.faded={playback.is_playing}
          class.on-top={selection.side == side}
          viewBox={view_box}
          aria-hidden="true"
        >
          <Handles side={side}/>
        </svg>
      }
    </div>
    for side in Side.all { <Status side={side}/> }
    <TagsLeftOut/>
    <Options/>
  </section>
}

fn add_keyframe(double_click: PointerEvent) {
  if double_presses.is_stray_click(double_click) { return }
  keyframes.add_at(viewport.point_at(place_of(double_click)))
}

view Scenery() {
  <svg viewBox={view_box} aria-hidden="true">
    <Car/>
    for index, zone in document.review.waits.zones key index {
      <SharedSpace index={index} zone={zone}/>
    }
    for side in Side.all { <GunPath side={side}/> }
  </svg>
}

view Arms() {
  <svg class="arms" viewBox={view_box} role="img" aria-label="The two arms over the car">
    for side in Side.all { <Beads side={side}/> }
    if outlines.are_shown {
      for side in Side.all {
        <Outline side={side} shape={outlines.shape_of(side)} has_crashed={outlines.are_clashing}/>
      }
    }
    for side in Side.all { <Robot side={side} shape={playback.shape_of(side)}/> }
    for side in Side.all { <Effects side={side}/> }
    if selection.keyframe is not none { <Reach side={selection.side}/> }
    for side in Side.all { <Gates side={side}/> }
  </svg>
}

view Effects(side: Side) {
  live gun = playback.shape_of(side).gun

  if document.jam is not none {
    <Stuck at={@gun}/>
  } else if playback.activity_of(side) is some(:welding) {
    <Sparks at={@gun} moment={playback.moment}/>
  }
}

view Options() {
  <div class="options">
    <Slider
      label="Clearance"
      amount={document.cell.clearance}
      shown="{document.cell.clearance} mm"
      least={0}
      most={widest_clearance}
      step={10}
      on.slide={settings.preview_clearance(value)}
    />
    <label>
      <input
        type="checkbox"
        role="switch"
        checked={document.cell.stops_only_at_keyframes}
        on.change={settings.stop_only_at_keyframes(checked)}
      />
      "Stop only at keyframes"
    </label>
    if document.jam is none {
      <label>
        <input type="checkbox" checked={outlines.are_wanted} on.change={outlines.want(checked)}/>
        "Outline the arms without waits"
      </label>
    }
  </div>
}

view Status(side: Side) {
  live activity = playback.activity_of(side)

  <p class="arm-status {side.name}" class.held={@activity is some(:waiting(_))}>
    <b>{side.label}</b> " " <span>{words.doing(@activity)}</span>
  </p>
}
