// What the page tells the player on the audio thread, so that what's heard is what's shown.
import ../voice/recording { Tape }
import ./player { Part, Player }
import ./recasting { goes_on_from }

// Where the page's clock was last set, for the sound to start from. The count tells apart two cues
// that are for the same place.
pub data Cue { count: Int, beats: F64 }

// `takes` counts the tapes that have been made.
pub data Orders { takes: Int, parts: List<Part>, is_playing: Bool, cue: Cue }

// Brings a player that has obeyed `sent` up to date. A tape is large, so it comes only if it's new.
pub fn obey(edit player: Player, wanted: Orders, sent: Orders, take tape: Tape?) {
  claim player.parts() == wanted.parts
  claim identical(player.tape, old tape else old player.tape)
  claim player.is_playing == (wanted.is_playing and wanted.takes > 0)

  // The sound goes wherever the clock is set, and otherwise goes on from where it is.
  spec length = (old tape else old player.tape).beat_samples
  spec same_place = old player.instant * length / old player.tape.beat_samples
  claim if wanted.cue != sent.cue or sent.takes == 0 {
    player.is_at(wanted.cue.beats)
  } else {
    goes_on_from(old player.parts(), same_place, wanted.parts, player.instant, length)
  }

  if take tape is some(new_tape) { player.load(new_tape) }
  player.cast(wanted.parts)

  // The sound waits for its first tape, and then starts from the cue so that none of it is missed.
  if wanted.cue != sent.cue or sent.takes == 0 { player.seek(wanted.cue.beats) }
  player.set_playing(wanted.is_playing and wanted.takes > 0)
}
