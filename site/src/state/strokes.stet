// What a stroke on the grid or the tune does to the song. panels/sketchpad.stet follows the
// pointer, and reports each mark to `draw` and then the stroke's ending to `end`.
//
// A mouse or an arrow key changes the song as it goes. But the browser may yet take a finger or a
// pen to scroll with, so what those draw is a draft, which is seen and heard but is kept only when
// they lift. Anything else that's done in the meantime takes it back, in `studio.act`.
import ../rules/song { Song }
import ./studio

pub type Ending = lifted | abandoned | key_released

pub fn draw(make_mark: fn(edit Song), is_draft: Bool) {
  if not is_draft { return studio.change(make_mark, during: :sketching) }

  var marked = studio.piece
  make_mark(edit marked)
  studio.show(marked)
}

pub fn end(ending: Ending) {
  match ending {
    :lifted => studio.settle()
    :abandoned => studio.take_back_draft()
    :key_released => {}
  }

  studio.end_gesture(:sketching)
}
