// The song that's being worked on, and its history. keeping.stet says which songs are kept.
import extra/undo
import ../rules/continuity
import ../rules/song { Change, Kid, Song }
import ./keeping { Reason }
import ./transport

// Changes that come in a stream. A whole stream is one step for Undo.
pub type Gesture = typing | sketching | sliding

// All that can be done in the studio, apart from drawing a draft.
pub type Action =
  | change_to(Song, during: Gesture?)
  | undo
  | redo
  | choose(Kid)
  // Shows someone else's song. It isn't saved over this person's own unless they change it.
  | visit(Song)
  // Moves on to a scene or an earlier song.
  | open(Song)
  // Moves on to a surprise.
  | surprise(Song, made_from: Song)

// The song that's seen and heard, and the song as it last went into the history and was saved. They
// differ only by a stroke's draft, which strokes.stet shows at once and settles later.
pub var piece = keeping.last_song()
var settled = keeping.last_song()

pub var history = undo.History<Song>.new(200)
var gesture: Gesture? = none

// The child whose routine is on show.
pub var kid = Kid.mia
pub live chosen = @piece.child(@kid).with_implied_plan(@belt_steps)

pub live printed = @piece.printed()
pub live belt_steps = @piece.belt_steps()

pub fn act(take what: Action) {
  // Whatever it is, it interrupts a stroke.
  take_back_draft()
  match take what {
    :change_to(changed, during) => {
      show(changed)
      settle(during: during)
    }
    :undo => undo_change()
    :redo => redo_change()
    :choose(next) => choose(next)
    :visit(shared) => visit(shared)
    :open(other) => move_on_to(other, :opened)
    :surprise(made, made_from) => move_on_to(made, :surprised(made_from))
  }
}

pub fn change(make_change: fn(edit Song), during: Gesture? = none) {
  var changed = @settled
  make_change(edit changed)
  act(:change_to(changed, during))
}

pub fn change_child(what: Change) {
  who = @kid
  change(it => it.change(who, what))
}

// If a beat that has been played is now different, the walkway goes back to it.
pub fn show(take changed: Song) {
  if changed == @piece { return }
  replay = continuity.beat_to_replay(@piece, changed, transport.beat)
  @piece = changed
  if replay is some(beat) { transport.seek(F64(beat)) }
}

// Puts the edit that's on show in the history, and saves it.
pub fn settle(during: Gesture? = none) {
  if @piece == @settled { return }
  if during is none or during != @gesture { @history.record(@settled) }
  @gesture = during
  keeping.save(@piece, @settled, :edited)
  @settled = @piece
}

pub fn take_back_draft() { show(@settled) }

// A field loses the focus just after a stroke begins elsewhere, so each gesture ends only itself.
pub fn end_gesture(ended: Gesture) {
  if @gesture == ended { @gesture = none }
}

fn choose(next: Kid) {
  @gesture = none
  @kid = next
}

fn undo_change() {
  var earlier = @settled
  @gesture = none
  if @history.undo(edit earlier) { go_back_to(earlier) }
}

fn redo_change() {
  var later = @settled
  @gesture = none
  if @history.redo(edit later) { go_back_to(later) }
}

fn visit(take shared: Song) {
  if shared == @settled { return }
  @history.record(@settled)
  @gesture = none
  @piece = shared
  @settled = shared
  transport.seek(0.0)
}

// Saves another song, and shows it from the top.
fn move_on_to(take other: Song, reason: Reason) {
  keeping.save(other, @settled, reason)
  visit(other)
  transport.seek(0.0)
}

fn go_back_to(take version: Song) {
  keeping.save(version, @settled, :undone_or_redone)
  show(version)
  @settled = version
}
