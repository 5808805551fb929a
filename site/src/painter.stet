// Turns the pointer and the keys into strokes.
import extra/data_table/cells { Cell }
import ./rules/stroke { Brush, Stroke }
import ./typing
import ./workspace

pub var brush = Brush.new

// The pointer that's drawing. Any other finger is ignored until its stroke is over.
var holder: Int? = none
live is_held = @holder is not none and workspace.pending is not none

// The cell that last had the focus, which may have been removed since.
var focused = Cell { line: 0, column: 0 }

// The cell that the pointer or the focus last came to, for as long as it stays there.
pub var inspected: Cell? = none

live last_cell = Cell {
  line: workspace.design.clinics.size - 1,
  column: workspace.design.month_count - 1,
}

// The one cell that the Tab key stops at.
pub live cursor = nearest_cell(@focused.line, @focused.column)

// A pointer that's let go in another window may never be reported.
task cancel_on_leaving {
  loop {
    await Window.wait_for(["blur"])
    cancel()
  }
}

// A double press that closes a dialog ends on whatever was under it. Stet drops that click, but not
// the pointer events that draw a stroke, so those are ignored for the same half second.
task pause_after_dialogs {
  loop {
    await Window.wait_for_match("dialog[open]")
    pause()
  }
}

action pause() {
  restart if running

  await sleep(500ms)
}

fn nearest_cell(line: Int, column: Int) -> Cell {
  Cell { line: line.clamp(0, @last_cell.line), column: column.clamp(0, @last_cell.column) }
}

pub fn id_of(cell: Cell) -> HtmlName { "cell-{cell.line}-{cell.column}" }

pub fn choose(chosen: Brush) {
  @brush = chosen
  if workspace.pending is some(pending) {
    workspace.show_stroke(Stroke { ..pending, brush: chosen })
  }
}

pub fn cancel() {
  @holder = none
  workspace.cancel_stroke()
}

fn begin(cell: Cell) {
  workspace.show_stroke(Stroke { brush: @brush, from: cell, to: cell })
}

fn extend(to: Cell) {
  if workspace.pending is some(pending) and pending.to != to {
    workspace.show_stroke(Stroke { ..pending, to })
  }
}

pub fn press(cell: Cell, event: PointerEvent) {
  if event.button != 0 or pause.running or (@is_held and @holder != event.id) { return }
  @holder = event.id
  begin(cell)
}

// The pressed cell hears every move. Cells are all one size, so the pointer's distance from that
// one says which it's over.
pub fn drag(pressed: Cell, event: PointerEvent) {
  if @holder != event.id { return }
  down = (event.y / event.height).floor().to_int_clamped(-1000, 1000)
  across = (event.x / event.width).floor().to_int_clamped(-1000, 1000)
  reached = nearest_cell(pressed.line + down, pressed.column + across)
  inspect(reached)
  extend(reached)
}

pub fn release(event: PointerEvent) {
  if @holder != event.id { return }
  @holder = none
  await typing.enter()
  workspace.finish_stroke()
}

pub fn inspect(cell: Cell?) { @inspected = cell }

pub fn focus(cell: Cell) { (@focused, @inspected) = (cell, cell) }

// The arrows move as in a spreadsheet, and with Shift they draw a stroke.
pub fn move_by_key(from: Cell, event: KeyEvent) {
  move = cells.move_for(event.key, event.ctrl or event.meta, false) else return
  event.prevent_default()
  if @is_held { return }
  @holder = none
  to = from.after(move, @last_cell, 10)
  if not event.shift { cancel() } else if workspace.pending is none { begin(from) }
  extend(to)
  @focused = to
  Window.focus(id_of(to))
}

// A stroke that's drawn by the keys is given up if the focus goes anywhere else.
pub fn blur(cell: Cell) {
  if @holder is none and cell == @focused { cancel() }
  if @inspected == cell { @inspected = none }
}

// Space, Enter or a screen reader's press finishes the stroke, or else paints the one cell.
pub fn paint_by_key(cell: Cell) {
  if workspace.pending is none { begin(cell) }
  workspace.finish_stroke()
}
