// The bar under the picture, which starts and stops the walkway.
import icons { Icon }
import ../rules/routine { RoundLength }
import ../state/performer
import ../state/studio
import ../state/transport
import ../voice/recording { Tempo }

const round_lengths = [8, 12, 16, 20, 24]

fn set_round_length(beats: Int) {
  length = RoundLength.of(beats) else return
  studio.change(it => it.resize(length))
}

fn set_tempo(beats_a_minute: Int) {
  tempo = Tempo.of(beats_a_minute) else return
  studio.change(it => it.tempo = tempo, during: :sliding)
}

pub view Controls() {
  <div class="controls">
    <button
      class="primary play"
      data-tip="Play or pause"
      data-tip-keys="Space"
      on.click={performer.play_or_pause()}
    >
      if transport.is_playing {
        <Icon name={icons.pause}/>"Pause"
      } else {
        <Icon name={icons.play}/>"Play"
      }
    </button>
    <button
      class="icon ghost"
      aria-label="Back to the start"
      data-tip="Back to the start"
      on.click={transport.seek(0.0)}
    >
      <Icon name={icons.skip_back}/>
    </button>
    <p class="clock">
      "Round {transport.round + 1} · Beat {transport.beat_in_round + 1} of {studio.piece.beats}"
    </p>
    <label class="inline">
      "Round"
      <select value={Int(studio.piece.beats)} on.change={set_round_length(value)}>
        for beats in round_lengths { <option value={beats}>"{beats} beats"</option> }
      </select>
    </label>
    <label class="inline">
      "Tempo"
      <input
        type="range"
        min="50"
        max="140"
        value={Int(studio.piece.tempo)}
        data-tip="{studio.piece.tempo} beats a minute"
        on.input={set_tempo(value)}
        on.change={studio.end_gesture(:sliding)}
      />
    </label>
    if performer.is_unavailable {
      <p class="alert warning" role="alert">
        "This browser can't play the sound here. It needs Web Audio, and a page that's served over https."
      </p>
    }
  </div>
}
