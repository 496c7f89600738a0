// The two tracks, with the ruler above them and the playhead across them.
import ../rules/arm { Side }
import ../rules/program { ticks_a_second }
import ../state/document
import ../state/playback
import ../state/scale { percent, percent_at }
import ../words
import ./track { Track }
import ./transport { Transport }

pub view Timeline() {
  <section class="timeline panel" aria-label="Timeline">
    <header>
      <Transport/>
      if document.jam is not none {
        <span class="as-written">"The plan can't run. These are its programs with no waits."</span>
      }
      <Legend/>
    </header>
    <div class="tracks">
      <div class="names">
        for side in Side.all { <b class={side.name}>{side.label}</b> }
      </div>
      <Lanes/>
    </div>
  </section>
}

view Lanes() {
  var is_scrubbing = false

  <div
    id="lanes"
    on.pointerdown={
      @is_scrubbing = true
      playback.seek(scale.moment_under(event))
    }
    on.pointermove={if @is_scrubbing { playback.seek(scale.moment_under(event)) }}
    on.pointerup={@is_scrubbing = false}
    on.pointercancel={@is_scrubbing = false}
  >
    <Ruler/>
    for side in Side.all { <Track side={side}/> }
    <Playhead/>
  </div>
}

view Ruler() {
  live seconds = scale.extent / ticks_a_second
  live step = @seconds.ceil_div(15)

  <div class="ruler" aria-hidden="true">
    for mark in 0..@seconds.ceil_div(@step) {
      <span style.left="{percent(mark * @step * ticks_a_second)}%">"{mark * @step}"</span>
    }
  </div>
}

view Playhead() {
  <div
    class="playhead"
    style.left="{percent_at(playback.moment)}%"
    role="slider"
    tabindex="0"
    aria-label="Playhead"
    aria-valuemin="0"
    aria-valuemax={document.film.length()}
    aria-valuenow={playback.moment.floor()}
    aria-valuetext={words.clock(playback.moment)}
  ></div>
}

view Legend() {
  <ul class="legend" aria-label="Key to the timeline">
    <li><i class="move-key"></i>"Move"</li>
    <li><i class="weld-key"></i>"Weld"</li>
    <li><i class="wait-key"></i>"Wait"</li>
    <li><i class="zone-key"></i>"Inside a zone"</li>
  </ul>
}
