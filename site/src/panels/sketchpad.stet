// A grid in which each column has one value, and a line is drawn across them with the pointer.
// It only reports marks and endings. state/strokes.stet says what they do to the song.
import browser
import ../state/strokes { Ending }

// How many pixels a finger can slip, either way, and still be tapping. A beat is never narrower on
// a phone of the usual size, so a stroke from one beat to the next is a stroke.
const slip = 12.0

// Rows are counted from the top.
pub data Cell { column: Int, row: Int }

pub data Mark { cell: Cell, is_draft: Bool }

// A mouse or a pen is drawing from the first. A finger usually is scrolling, so it goes through the
// stages in order, and is a tap if it lifts before the last.
type Stage =
  // It came down at this place in the window, and has only slipped since.
  | landed(x: F64, y: F64)
  // It has gone sideways, but is still in the column where it landed.
  | set_off
  | drawing

// `last` is the cell that it last drew on, or else the one where it landed.
data Stroke { pointer: Int, is_draft: Bool, stage: Stage, last: Cell }

type Course = sideways | upright

// Which way a finger has set off, if it has. The browser too takes a diagonal for a scroll.
fn course_of(right: F64, down: F64) -> Course? {
  if max(right.abs(), down.abs()) < slip { return none }
  if right.abs() > down.abs() { :sideways } else { :upright }
}

// The cells on a line, one for each column, so that a quick stroke leaves no gaps.
fn cells_between(from: Cell, to: Cell) -> List<Cell> {
  span = (to.column - from.column).abs()
  if span == 0 { return [to] }
  List.filled_by(span + 1, i => Cell {
    column: from.column + (to.column - from.column) * i / span,
    row: from.row + (F64((to.row - from.row) * i) / F64(span)).round().to_int_clamped(),
  })
}

// How many rows down a key moves a column's value. With Alt, Ctrl or Meta, it's the browser's key.
pub fn rows_moved_by(press: KeyEvent) -> Int? {
  if press.alt or press.ctrl or press.meta { return none }
  match press.key {
    "ArrowUp" | "ArrowRight" => -1
    "ArrowDown" | "ArrowLeft" => 1
    else => none
  }
}

pub view Sketchpad(
  columns: Int,
  rows: Int,
  on.draw: Mark,
  on.finish: Ending,
  children: view(),
  ...div,
) {
  var stroke: Stroke? = none

  fn cell_at(event: PointerEvent) -> Cell {
    Cell {
      column: (event.x / event.width * F64(columns)).floor().to_int_clamped(0, columns - 1),
      row: (event.y / event.height * F64(rows)).floor().to_int_clamped(0, rows - 1),
    }
  }

  fn draw(held: Stroke, cell: Cell) { on.draw(Mark { cell, is_draft: held.is_draft }) }

  fn press(event: PointerEvent) {
    if event.button != 0 { return }
    finish(:abandoned)
    held = Stroke {
      pointer: event.id,
      is_draft: event.touch or event.pen,
      stage: if event.touch { :landed(event.client_x, event.client_y) } else { :drawing },
      last: cell_at(event),
    }

    @stroke = held
    if held.stage == :drawing { draw(held, held.last) }
  }

  fn drag(event: PointerEvent) {
    held = @stroke else return
    if event.id != held.pointer { return }
    if held.stage is :landed(x, y) {
      match course_of(event.client_x - x, event.client_y - y) else return {
        :sideways => @stroke = Stroke { ..held, stage: :set_off }
        :upright => return finish(:abandoned)
      }
    }

    cell = cell_at(event)
    if cell == held.last { return }
    if held.stage != :drawing and cell.column == held.last.column { return }
    @stroke = Stroke { ..held, stage: :drawing, last: cell }
    for crossed in cells_between(held.last, cell) { draw(held, crossed) }
  }

  fn lift(event: PointerEvent) {
    held = @stroke else return
    if event.id != held.pointer { return }
    if held.stage != :drawing { draw(held, held.last) }
    finish(:lifted)
  }

  // Both of these hear of a finger after `press` does, and so end the stroke that it began.
  fn listen_for_other_touches(pad: HTMLElement) {
    // Two fingers are a pinch, even if one is off the pad.
    window.on_pointerdown(finger => if not finger.is_primary { finish(:abandoned) })

    // A touch can't be canceled if it's catching a page that's still gliding from a flick.
    pad.on_touchstart(touch => if not touch.cancelable { finish(:abandoned) }, passive: false)
  }

  fn finish(ending: Ending) {
    @stroke = none
    on.finish(ending)
  }

  <div
    class="sketchpad"
    role="group"
    on.mount={listen_for_other_touches(element)}
    on.pointerdown={press(event)}
    on.pointermove={drag(event)}
    on.pointerup={lift(event)}
    on.pointercancel={finish(:abandoned)}
    on.keyup={if @stroke is none { finish(:key_released) }}
    ...
  >
    children()
  </div>
}

expect cells_between(Cell { column: 3, row: 0 }, Cell { column: 0, row: 6 })
    .map(cell => (cell.column, cell.row))
  == [(3, 0), (2, 2), (1, 4), (0, 6)]

expect course_of(11.0, -11.0) is none and course_of(-12.0, 11.0) == :sideways
expect course_of(12.0, -12.0) == :upright
