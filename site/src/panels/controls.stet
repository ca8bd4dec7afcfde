// The bar under the picture, which starts and stops the walkway.
import icons { Icon }
import ../state/studio
import ../state/transport

pub view Controls() {
  <div class="controls">
    <button class="primary play" on.click={transport.toggle()}>
      if transport.is_playing {
        <Icon name={icons.pause}/>"Pause"
      } else {
        <Icon name={icons.play}/>"Play"
      }
    </button>
    <button
      class="icon ghost"
      aria-label="Back to the start"
      data-tip="Back to the start"
      on.click={transport.seek(0.0)}
    >
      <Icon name={icons.skip_back}/>
    </button>
    <p class="clock">
      "Round {transport.round + 1} · Beat {transport.beat_in_round + 1} of {studio.piece.beats}"
    </p>
  </div>
}
