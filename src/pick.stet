// Which item of the list is picked. A key may pass the pick to another crew, but news never does
// (rule 15). In each run of the view, `follow_crew` comes first and `note_crew` last. Only keys
// change the list between those two, so any other change is news.
import extra/term_ui as ui
import extra/tui
import ./county { name_key }

pub type Pick {
  // Is none once its crew has left the list.
  pub readonly row: Size? = 0,
  // That row's crew, as the last run of the view left it.
  crew: Text? = none,
}

// The first row, or in an empty list the first to come.
pub fn Pick.new() -> Pick { Pick {} }

// `crews` has each item's crew, or is empty for a list whose items have none.
pub fn Pick.follow_crew(edit self, crews: [Text]) {
  key = name_key(@crew else return)
  @row = crews.find_where(name => name_key(name) == key)
}

pub fn Pick.note_crew(edit self, crews: [Text]) { @crew = @crew_among(crews) }

pub fn Pick.crew_among(self, crews: [Text]) -> Text? { crews.get(try @row) else crews.last() }

// The pick keeps its row, or takes the last if the list has become too short.
pub fn Pick.keep_within(edit self, count: Size) {
  if @row is some(row) { @row = min(row, max(count - 1, 0)) }
}

// Moves through a list that has `page` items in view. While nothing is picked, End picks the last
// item, and the other keys the first.
pub fn Pick.take_keys(edit self, count: Size, page: Size) {
  require count > 0

  for (key, step) in [
    (tui.Key.up, -1),
    (tui.Key.down, 1),
    (tui.Key.page_up, -page),
    (tui.Key.page_down, page),
    (tui.Key.home, -count),
    (tui.Key.end, count),
  ] {
    if not ui.is_pressed(key) { continue }
    @row = match @row {
      some(row) => (row + step).clamp(0, count - 1)
      none => if key is :end { count - 1 } else { 0 }
    }

    return
  }
}

// Draws a list with `ui.list`, which takes the same keys itself, but can't be without a pick.
pub fn Pick.show_list(edit self, name: Str, count: Size, item: fn(Size)) {
  require count > 0

  if @row is none { @take_keys(count, page: 1) }
  match @row {
    some(row) => @row = ui.list(name, count, row, item)
    none => ui.scroll_list(name, count, takes_focus: false, item)
  }
}
