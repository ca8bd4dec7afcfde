// Keeps the picture in time with what's being heard, from one cue until the next.

// All of its places are in beats.
pub type Timekeeper {
  pub readonly shown: F64,
  // Where the sound in the listener's ear is thought to be. It's before the cue while that sound is
  // on its way, and none until the player has been heard from.
  heard: F64? = none,
  // Where the player last was, and for how long it hasn't been known to move.
  played: F64,
  still_seconds: F64 = 0.0,
}
  // The picture may have to wait for the sound, but it never goes back for it.
  claim every method { identical(@shown, old @shown) or @shown > old @shown }

// A device that has played nothing for this many seconds may never do so.
const patience = 1.0

pub fn Timekeeper.new(cue: F64) -> Timekeeper {
  claim identical(result.shown, cue)

  Timekeeper { shown: cue, played: cue }
}

pub fn Timekeeper.pass(edit self, seconds: F64, beats_a_second: F64, may_sound: Bool) {
  @still_seconds += seconds
  if @heard is none and may_sound and @still_seconds <= patience { return }
  @move_to((@heard else @shown) + seconds * beats_a_second)
}

// Takes the player's word for where it is. Its sound takes `delay` more beats to be heard.
pub fn Timekeeper.follow(edit self, played: F64, delay: F64) {
  // A player that hasn't moved is still a little way from its cue, on the nearest sample.
  if (played - @played).abs() > 0.001 { @still_seconds = 0.0 }
  @played = played
  if @still_seconds > patience { return }

  // A small lag is made up gently, so that nobody is seen to stumble.
  expected = @heard else (played - delay)
  lag = played - delay - expected
  @move_to(expected + if lag.abs() < 0.5 { lag * 0.25 } else { lag })
}

// The sound is playing, but began only after the picture had gone on without it.
pub fn Timekeeper.has_left_sound_behind(self) -> Bool {
  @still_seconds == 0.0 and @played < @shown - 1.0
}

fn Timekeeper.move_to(edit self, heard: F64) {
  @heard = heard
  if heard > @shown { @shown = heard }
}
