// The buttons that act on the whole song.
import icons { Icon }
import ../state/studio

pub view Toolbar() {
  <div class="row toolbar">
    <button
      class="icon ghost"
      aria-label="Undo"
      data-tip="Undo"
      disabled={not studio.history.can_undo()}
      on.click={studio.undo_change()}
    >
      <Icon name={icons.undo_2}/>
    </button>
    <button
      class="icon ghost"
      aria-label="Redo"
      data-tip="Redo"
      disabled={not studio.history.can_redo()}
      on.click={studio.redo_change()}
    >
      <Icon name={icons.redo_2}/>
    </button>
  </div>
}
