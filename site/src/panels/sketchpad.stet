// A grid in which each column has one value, and a line is drawn across them with the pointer.
import ../state/studio

// Rows are counted from the top.
pub data Cell { column: Int, row: Int }

data Stroke { pointer: Int, last: Cell, has_drawn: Bool }

// The cells on a line, one for each column, so that a quick stroke leaves no gaps.
fn cells_between(from: Cell, to: Cell) -> List<Cell> {
  span = (to.column - from.column).abs()
  if span == 0 { return [to] }
  List.filled_by(span + 1, i => Cell {
    column: from.column + (to.column - from.column) * i / span,
    row: from.row + (F64((to.row - from.row) * i) / F64(span)).round().to_int_clamped(),
  })
}

// How many rows down a key moves a column's value. With Alt, Ctrl or Meta, it's the browser's key.
pub fn rows_moved_by(press: KeyEvent) -> Int? {
  if press.alt or press.ctrl or press.meta { return none }
  match press.key {
    "ArrowUp" | "ArrowRight" => -1
    "ArrowDown" | "ArrowLeft" => 1
    else => none
  }
}

pub view Sketchpad(columns: Int, rows: Int, on.draw: Cell, children: view(), ...div) {
  var stroke: Stroke? = none

  fn cell_at(event: PointerEvent) -> Cell {
    Cell {
      column: (event.x / event.width * F64(columns)).floor().to_int_clamped(0, columns - 1),
      row: (event.y / event.height * F64(rows)).floor().to_int_clamped(0, rows - 1),
    }
  }

  // A finger may be about to scroll the page, so it draws only once it goes sideways or lifts.
  fn press(event: PointerEvent) {
    if event.button != 0 { return }
    studio.end_gesture(:sketching)
    @stroke = Stroke { pointer: event.id, last: cell_at(event), has_drawn: not event.touch }
    if not event.touch { on.draw(cell_at(event)) }
  }

  fn drag(event: PointerEvent) {
    held = @stroke else return
    cell = cell_at(event)
    if event.id != held.pointer or cell == held.last { return }
    if not held.has_drawn and cell.column == held.last.column { return }
    @stroke = Stroke { ..held, last: cell, has_drawn: true }
    for crossed in cells_between(held.last, cell) { on.draw(crossed) }
  }

  fn lift(event: PointerEvent) {
    held = @stroke else return
    if event.id != held.pointer { return }
    if not held.has_drawn { on.draw(held.last) }
    finish()
  }

  fn finish() {
    @stroke = none
    studio.end_gesture(:sketching)
  }

  <div
    class="sketchpad"
    role="group"
    on.pointerdown={press(event)}
    on.pointermove={drag(event)}
    on.pointerup={lift(event)}
    on.pointercancel={finish()}
    on.keyup={if @stroke is none { finish() }}
    ...
  >
    children()
  </div>
}

expect cells_between(Cell { column: 3, row: 0 }, Cell { column: 0, row: 6 })
    .map(cell => (cell.column, cell.row))
  == [(3, 0), (2, 2), (1, 4), (0, 6)]
