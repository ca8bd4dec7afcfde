// The song that's being worked on, and its history.
import extra/undo
import ../rules/continuity
import ../rules/scenes { Scene }
import ../rules/song { Song }
import ../rules/speed { steps_per_tile }
import ../voice/phrase { Phrase }
import ./transport

// Changes that come in a stream. A whole stream is one step for Undo.
pub type Gesture = typing | sketching | sliding

pub var piece = Scene.announcement.song()
pub var history = undo.History<Song>.new(200)
var gesture: Gesture? = none

live words = @piece.words
pub live printed = Phrase.of(@words)
pub live belt_steps = @printed.tiles.size * steps_per_tile

pub fn change(make_change: fn(edit Song), during: Gesture? = none) {
  var changed = @piece
  make_change(edit changed)
  if changed == @piece { return }
  if during is none or during != @gesture { @history.record(@piece) }
  @gesture = during
  show(changed)
}

pub fn end_gesture() { @gesture = none }

pub fn undo_change() {
  var earlier = @piece
  end_gesture()
  if @history.undo(edit earlier) { show(earlier) }
}

pub fn redo_change() {
  var later = @piece
  end_gesture()
  if @history.redo(edit later) { show(later) }
}

fn show(take changed: Song) {
  replay = continuity.beat_to_replay(@piece, changed, transport.beat)
  @piece = changed
  if replay is some(beat) { transport.seek(F64(beat)) }
}
