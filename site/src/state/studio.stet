// The song that's being worked on, and its history.
import extra/undo
import ../rules/continuity
import ../rules/song { Change, Kid, Song }
import ./keeping
import ./transport

// Changes that come in a stream. A whole stream is one step for Undo.
pub type Gesture = typing | sketching | drafting | sliding

pub var piece = keeping.last_song()
pub var history = undo.History<Song>.new(200)
var gesture: Gesture? = none

// The song from before a draft, which is a stroke that may yet turn out to be a scroll. A draft is
// seen and heard, but isn't saved or in the history until it's kept. Any other change drops it.
var under_draft: Song? = none

// Every surprise since the page was loaded, since Undo can bring back any of them.
var surprises = List<Song>()

// The child whose routine is on show.
pub var kid = Kid.mia
pub live chosen = @piece.child(@kid).with_implied_plan(@belt_steps)

pub live printed = @piece.printed()
pub live belt_steps = @piece.belt_steps()

pub fn change(make_change: fn(edit Song), during: Gesture? = none) {
  if during != :drafting { drop_draft() }
  var changed = @piece
  make_change(edit changed)
  if changed == @piece { return }
  if during == :drafting {
    if @under_draft is none { @under_draft = @piece }
    play(changed)
    return
  }

  if during is none or during != @gesture { @history.record(@piece) }
  @gesture = during
  keeping.keep(changed, @piece)
  play(changed)
}

pub fn change_child(what: Change, during: Gesture? = none) {
  who = @kid
  change(it => it.change(who, what), during: during)
}

pub fn keep_draft() {
  before = @under_draft.take() else return
  if before == @piece { return }
  @history.record(before)
  @gesture = none
  keeping.keep(@piece, before)
}

pub fn drop_draft() { play(@under_draft.take() else return) }

pub fn choose(next: Kid) {
  drop_draft()
  @gesture = none
  @kid = next
}

// A field loses the focus just after a stroke begins elsewhere, so each gesture ends only itself.
pub fn end_gesture(ended: Gesture) {
  if @gesture == ended { @gesture = none }
}

pub fn undo_change() {
  drop_draft()
  var earlier = @piece
  @gesture = none
  if @history.undo(edit earlier) { go_back_to(earlier) }
}

pub fn redo_change() {
  drop_draft()
  var later = @piece
  @gesture = none
  if @history.redo(edit later) { go_back_to(later) }
}

// Shows someone else's song. It isn't saved over this person's own unless they change it.
pub fn visit(take shared: Song) {
  drop_draft()
  if shared == @piece { return }
  @history.record(@piece)
  @gesture = none
  @piece = shared
  transport.seek(0.0)
}

// Moves on to another song, from the top.
pub fn open(take other: Song) {
  visit(other)
  keeping.keep(@piece, none)
  transport.seek(0.0)
}

// One surprise just takes the place of another, or a run of them would bury the earlier songs.
pub fn open_surprise(take made: Song) {
  if @piece == @surprises.last() and not is_liked_surprise() {
    change(it => it = copy made)
    transport.seek(0.0)
  } else {
    open(made)
  }

  @surprises.push(made)
}

fn is_liked_surprise() -> Bool { @surprises.has(@piece) and keeping.is_liked(@piece) }

// Undo and Redo can lead from one surprise to another, so they too move on from one that's liked.
fn go_back_to(take version: Song) {
  keeping.keep(version, if is_liked_surprise() { none } else { @piece })
  play(version)
}

fn play(take changed: Song) {
  replay = continuity.beat_to_replay(@piece, changed, transport.beat)
  @piece = changed
  if replay is some(beat) { transport.seek(F64(beat)) }
}
