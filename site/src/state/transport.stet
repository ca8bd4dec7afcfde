// The clock that the picture follows.
import ../playback/orders { Cue }
import ../playback/timekeeper { Timekeeper }
import ./performer
import ./recorder
import ./studio

pub var is_playing = false
var keeper = Timekeeper(0.0)

// Beats since everyone stepped on. It goes on counting through later rounds.
pub live now = @keeper.shown

pub var cue = Cue { count: 0, beats: 0.0 }

pub live is_waiting_to_start = not @is_playing and @now == 0.0
pub live is_setting_off = @is_playing and @now < @cue.beats + 0.5
pub live beat = Size(@now.floor().to_int_clamped(0, 1 << 30))
pub live round = @beat / studio.piece.beats
pub live beat_in_round = @beat % studio.piece.beats

// How much of this round has gone by, from 0 to 1.
pub live through_round = @now / F64(studio.piece.beats) - F64(@round)

pub fn toggle() {
  @is_playing = not @is_playing
  seek(@now)
}

pub fn seek(beats: F64) {
  @keeper = Timekeeper(beats)
  @cue = Cue { count: @cue.count + 1, beats }
}

pub fn follow(played: F64, delay: F64) {
  @keeper.follow(played, delay)

  // The picture would stand still for too long, so the sound is brought to it.
  if @keeper.has_left_sound_behind() { seek(@now) }
}

task keep_time {
  run while @is_playing

  var last_frame = await Window.next_frame()
  loop {
    frame = await Window.next_frame()

    // A hidden tab gets no frames, and catches up by `follow`.
    seconds = min(frame - last_frame, 250.0) / 1000.0
    last_frame = frame

    // The sound waits for its first tape, however long that takes.
    if performer.may_sound and recorder.takes == 0 { continue }
    @keeper.pass(seconds, recorder.beats_a_second, performer.may_sound)
  }
}
