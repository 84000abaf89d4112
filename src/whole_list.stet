// A list whose items are never cut off without saying so. One that doesn't fit is left out until
// it's scrolled to, and if it doesn't even fit alone, it ends with a note.
import extra/term_ui as ui
import extra/tui { Frame, Run, Style }

// An item's rows, when it's wrapped to some width.
pub type Rows = List<List<Run>>

pub fn wrap(text: Str, style: Style, columns: Size) -> Rows {
  var rows = tui.wrap([Run { text, style }], columns)
  for edit row in rows { tui.trim_row_end(edit row) }
  rows
}

// The items that are in view.
pub data Window { first: Size = 0, size: Size = 0 }

// It scrolls to keep the `picked` item in view. `item` is called with a position and a width.
pub fn show(edit window: Window, count: Size, picked: Size?, item: fn(Size, Size) -> Rows) {
  require (picked else 0) < count

  ui.canvas((edit frame) => { window = draw(edit frame, count, picked, window.first, item) })
}

// The rows and columns that are left for items.
data Room { columns: Size, rows: Size }

// Takes the room for `rows`, if there's enough.
fn Room.admits(edit self, rows: Rows) -> Bool {
  is_whole = rows.size <= @rows and rows.all(row => tui.row_width(row) <= @columns)
  if is_whole { @rows -= rows.size }
  is_whole
}

// The items from `first` on, for as long as they fit whole.
fn items_from(first: Size, count: Size, room: Room, item: fn(Size, Size) -> Rows) -> List<Rows> {
  var fitting = List<Rows>(), left = room
  for position in first..count {
    rows = item(position, room.columns)
    if not left.admits(rows) { break }
    fitting.push(rows)
  }

  fitting
}

// The earliest item that can be at the top while `last` is in view.
fn top_for(last: Size, room: Room, item: fn(Size, Size) -> Rows) -> Size {
  var left = room
  for position in reverse 0..=last {
    if not left.admits(item(position, room.columns)) { return min(position + 1, last) }
  }

  0
}

// It scrolls from `first` no further than it has to.
fn draw(
  edit frame: Frame,
  count: Size,
  picked: Size?,
  first: Size,
  item: fn(Size, Size) -> Rows,
) -> Window {
  if frame.columns == 0 or frame.rows == 0 { return Window { first } }

  var room = Room { columns: frame.columns, rows: frame.rows }, top: Size = 0
  var items = items_from(0, count, room, item)
  if items.size < count {
    // The last column is for the scroll bar.
    room.columns = max(room.columns - 1, 1)
    top = if picked is some(kept) { first.clamp(top_for(kept, room, item), kept) } else { first }
    if top > 0 { top = min(top, top_for(count - 1, room, item)) }
    items = items_from(top, count, room, item)
    if items.is_empty() { items.push(cut_short(item(top, room.columns), room)) }
    if room.columns < frame.columns { scroll_bar(edit frame, top, items.size, count) }
  }

  var row = 0
  for offset, rows in items {
    for runs in rows {
      put_row(edit frame, row, room.columns, runs, top + offset == picked)
      row += 1
    }
  }

  Window { first: top, size: items.size }
}

// If there's only room for the note, none of the item is shown.
fn cut_short(rows: Rows, room: Room) -> Rows {
  ending = wrap("cut short", Style { color: :yellow, bold: true }, room.columns)
  rows.first_items(max(room.rows - ending.size, 0)) + ending
}

fn put_row(edit frame: Frame, row: Size, columns: Size, runs: [Run], is_picked: Bool) {
  var line = Frame.new((columns, 1))
  line.put(0, 0, " ".repeat(columns), Style { reverse: is_picked })
  line.put_row(0, 0, runs.map(run => Run {
    ..run,
    style: Style { ..run.style, reverse: is_picked },
  }))

  frame.put_frame(0, row, line)
}

fn scroll_bar(edit frame: Frame, first: Size, size: Size, count: Size) {
  start = frame.rows * first / count
  for row in start..max(frame.rows * (first + size) / count, start + 1) {
    frame.put(frame.columns - 1, row, "┃", ui.theme().muted)
  }
}
