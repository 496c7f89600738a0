// The controls for playing the cycle.
import icons { Icon }
import ../state/document
import ../state/playback
import ../words

pub view Transport() {
  <div class="transport">
    <button
      class="primary play"
      disabled={document.jam is not none}
      on.click={playback.play_or_pause()}
    >
      if playback.is_playing {
        <Icon name={icons.pause}/>"Pause"
      } else {
        <Icon name={icons.play}/>"Play"
      }
    </button>
    <button
      class="ghost icon"
      aria-label="Back to the start"
      data-tip="Back to the start"
      on.click={playback.seek(0.0)}
    >
      <Icon name={icons.skip_back}/>
    </button>
    <span class="clock">
      <b>{words.clock(playback.moment)}</b>" of {words.seconds(document.film.length())}"
    </span>
  </div>
}
