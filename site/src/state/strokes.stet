// What a stroke on the grid or the tune does to the song. panels/sketchpad.stet follows the
// pointer, and reports each mark to `draw` and then the stroke's ending to `end`.
//
// A mouse or an arrow key changes the song as it goes. But the browser may yet take a finger or a
// pen to scroll with, so what those draw is a draft, which is kept only when they lift.
import ../rules/song { Song }
import ./studio
import ./transport

pub type Ending = lifted | abandoned | key_released

// The song with the draft's marks. It's seen and heard, but isn't saved or in the history.
pub var draft: Song? = none

pub fn draw(make_mark: fn(edit Song), is_draft: Bool) {
  if not is_draft { return studio.change(make_mark, during: :sketching) }

  var marked = studio.piece
  make_mark(edit marked)
  if marked == studio.piece { return }
  transport.replay_change(studio.piece, marked)
  @draft = marked
}

pub fn end(ending: Ending) {
  match ending {
    :lifted => keep_draft()
    :abandoned => take_back_draft()
    :key_released => {}
  }

  studio.end_gesture(:sketching)
}

fn keep_draft() { studio.record_edit(@draft.take() else return) }

pub fn take_back_draft() {
  drawn = @draft.take() else return
  transport.replay_change(drawn, studio.piece)
}
