// The bar under the picture, which starts and stops the walkway.
import icons { Icon }
import ../state/performer
import ../state/studio
import ../state/transport

pub view Controls() {
  <div class="controls">
    <button class="primary play" on.click={performer.play_or_pause()}>
      if transport.is_playing {
        <Icon name={icons.pause}/>"Pause"
      } else {
        <Icon name={icons.play}/>"Play"
      }
    </button>
    <button
      class="icon ghost"
      aria-label="Back to the start"
      data-tip="Back to the start"
      on.click={transport.seek(0.0)}
    >
      <Icon name={icons.skip_back}/>
    </button>
    <p class="clock">
      "Round {transport.round + 1} · Beat {transport.beat_in_round + 1} of {studio.piece.beats}"
    </p>
    if performer.is_unavailable {
      <p class="alert warning" role="alert">
        "This browser can't play the sound here. It needs Web Audio, and a page that's served over https."
      </p>
    }
  </div>
}
