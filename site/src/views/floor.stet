// The cell in plan view.
import ../rules/arm { Side }
import ../state/document
import ../state/outlines
import ../state/playback
import ../words
import ./car { Car }
import ./markings { Beads, Gates, GunPath, SharedSpace }
import ./robot { Outline, Robot, Sparks, Stuck }

// At least this much of the floor is in view, in millimeters, with the car in the middle.
const width = 4800.0
const height = 4200.0
const view_box = "{-width / 2.0} {-height / 2.0} {width} {height}"

// The scenery has a layer of its own, so that it isn't painted again each time that an arm moves.
pub view Floor() {
  <section class="floor" aria-label="Plan view">
    <svg viewBox={view_box} aria-hidden="true">
      <Car/>
      for index, zone in document.review.waits.zones key index {
        <SharedSpace index={index} zone={zone}/>
      }
      for side in Side.all { <GunPath side={side}/> }
      for side in Side.all { <Gates side={side}/> }
    </svg>
    <svg class="arms" viewBox={view_box} role="img" aria-label="The two arms over the car">
      for side in Side.all { <Beads side={side}/> }
      if outlines.are_shown {
        for side in Side.all {
          <Outline side={side} shape={outlines.shape_of(side)} has_crashed={outlines.are_clashing}/>
        }
      }
      for side in Side.all { <Robot side={side} shape={playback.shape_of(side)}/> }
      for side in Side.all { <Effects side={side}/> }
    </svg>
    for side in Side.all { <Status side={side}/> }
    <Options/>
  </section>
}

view Effects(side: Side) {
  live gun = playback.shape_of(side).gun

  if document.jam is not none {
    <Stuck at={@gun}/>
  } else if playback.activity_of(side) is some(:welding) {
    <Sparks at={@gun} moment={playback.moment}/>
  }
}

view Options() {
  <div class="options">
    if document.jam is none {
      <label>
        <input type="checkbox" checked={outlines.are_wanted} on.change={outlines.want(checked)}/>
        "Outline the arms without waits"
      </label>
    }
  </div>
}

view Status(side: Side) {
  live activity = playback.activity_of(side)

  <p class="arm-status {side.name}" class.held={@activity is some(:waiting(_))}>
    <b>{side.label}</b> " " <span>{words.doing(@activity)}</span>
  </p>
}
