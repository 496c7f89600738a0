// The two tracks, with the ruler above them and the playhead across them.
import icons { Icon }
import ../rules/arm { Side }
import ../rules/program { ticks_a_second }
import ../state/delays
import ../state/document
import ../state/drag
import ../state/playback
import ../state/scale { percent, percent_at }
import ../words
import ./track { Track }
import ./transport { Transport }

pub view Timeline() {
  <section class="timeline panel" aria-label="Timeline">
    <header>
      <Transport/>
      <DelaySource/>
      if document.jam is not none {
        <span class="as-written">"The plan can't run. These are its programs with no waits."</span>
      }
      <Legend/>
    </header>
    <div class="tracks">
      <div class="names">
        for side in Side.all { <TrackName side={side}/> }
      </div>
      <Lanes/>
    </div>
  </section>
}

view TrackName(side: Side) {
  live label = "Delay {side.label} at the playhead"

  <div class={side.name}>
    <b>{side.label}</b>
    <button
      class="ghost icon small"
      aria-label={@label}
      data-tip={@label}
      on.click={delays.add_at_playhead(side)}
    >
      <Icon name={icons.clock_plus}/>
    </button>
  </div>
}

view DelaySource() {
  <div
    class="delay-source"
    on.pointerdown={drag.begin(:new_delay(delays.fresh()), event)}
    on.pointermove={drag.follow(event)}
    on.pointerup={drag.release(event)}
    on.pointercancel={drag.cancel()}
  >
    <Icon name={icons.grip_vertical}/>"Drag a delay onto a track"
  </div>
  if drag.loose_delay is some(at) {
    <div class="loose" style.left="{at.x}px" style.top="{at.y}px">
      "Delay {words.seconds(delays.usual_length)}"
    </div>
  }
}

// This follows the pointer for everything on it, since a bar is drawn afresh if it changes tracks.
view Lanes() {
  <div
    id="lanes"
    on.pointerdown={drag.begin(:playhead, event)}
    on.pointermove={drag.follow(event)}
    on.pointerup={drag.release(event)}
    on.pointercancel={drag.cancel()}
  >
    <Ruler/>
    for side in Side.all { <Track side={side}/> }
    <Playhead/>
  </div>
}

view Ruler() {
  live seconds = scale.extent / ticks_a_second
  live step = @seconds.ceil_div(15)

  <div class="ruler" aria-hidden="true">
    for mark in 0..@seconds.ceil_div(@step) {
      <span style.left="{percent(mark * @step * ticks_a_second)}%">"{mark * @step}"</span>
    }
  </div>
}

view Playhead() {
  <div
    class="playhead"
    style.left="{percent_at(playback.moment)}%"
    role="slider"
    tabindex="0"
    aria-label="Playhead"
    aria-valuemin="0"
    aria-valuemax={document.film.length()}
    aria-valuenow={playback.moment.floor()}
    aria-valuetext={words.clock(playback.moment)}
  ></div>
}

view Legend() {
  <ul class="legend" aria-label="Key to the timeline">
    <li><i class="move-key"></i>"Move"</li>
    <li><i class="weld-key"></i>"Weld"</li>
    <li><i class="wait-key"></i>"Wait"</li>
    <li><i class="zone-key"></i>"Inside a zone"</li>
  </ul>
}
