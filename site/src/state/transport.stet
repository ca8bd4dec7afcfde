// The clock that the picture follows.
import ../playback/orders { Cue }
import ./recorder
import ./studio

pub var is_playing = false

// Beats since everyone stepped on. It goes on counting through later rounds.
pub var now = 0.0

pub var cue = Cue { count: 0, beats: 0.0 }

pub live is_waiting_to_start = not @is_playing and @now == 0.0
pub live beat = Size(@now.floor().to_int_clamped(0, 1 << 30))
pub live round = @beat / studio.piece.beats
pub live beat_in_round = @beat % studio.piece.beats

// How much of this round has gone by, from 0 to 1.
pub live through_round = @now / F64(studio.piece.beats) - F64(@round)

pub fn toggle() {
  @is_playing = not @is_playing
  seek(@now)
}

pub fn seek(beats: F64) {
  @now = beats
  @cue = Cue { count: @cue.count + 1, beats }
}

// Moves toward what's being heard: gently if that's close, so that nobody is seen to stumble.
pub fn follow(heard: F64) {
  lag = max(heard, @cue.beats) - @now
  @now += if lag.abs() < 0.5 { lag * 0.25 } else { lag }
}

task keep_time {
  run while @is_playing

  var last_frame = await Window.next_frame()
  loop {
    frame = await Window.next_frame()

    // A hidden tab gets no frames, and catches up by `follow`.
    @now += min(frame - last_frame, 250.0) / 1000.0 * recorder.beats_a_second
    last_frame = frame
  }
}
