// The clock that the picture follows.
import ./studio

pub var is_playing = false

// Beats since everyone stepped on. It goes on counting through later rounds.
pub var now = 0.0

pub live beat = Size(@now.floor().to_int_clamped(0, 1 << 30))
pub live round = @beat / studio.piece.beats
pub live beat_in_round = @beat % studio.piece.beats

pub fn toggle() { @is_playing = not @is_playing }

pub fn seek(beats: F64) { @now = beats }

task keep_time {
  run while @is_playing

  var last_frame = await Window.next_frame()
  loop {
    frame = await Window.next_frame()
    @now += (frame - last_frame) / 60_000.0 * F64(studio.piece.tempo)
    last_frame = frame
  }
}
