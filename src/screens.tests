// Draws the screen with no terminal, and reads it back, for the tests to share.
import zone { Zone }
import extra/term_ui as ui
import extra/tui { Frame, Run }
import ./desk { Desk }
import ./lists { Tab }
import ./view { Screen, side_width }

pub const up = "\x1b[A"
pub const down = "\x1b[B"
pub const right = "\x1b[C"
pub const left = "\x1b[D"
pub const home = "\x1b[H"
pub const end_key = "\x1b[F"
pub const page_up = "\x1b[5~"
pub const page_down = "\x1b[6~"
pub const escape = "\x1b"
pub const list_keys: List<Text> = [up, down, page_up, page_down, home, end_key]

// A desk and its screen, which last from one key or change to the next.
pub type Sitting { pub desk: Desk, pub screen: Screen, session: ui.Session }

pub fn Sitting.new(take desk: Desk, size: (Int, Int) = (80, 24)) -> Sitting {
  Sitting { desk, screen: Screen { local: Zone.new_utc() }, session: ui.Session.new(size) }
}

pub fn Sitting.resize(edit self, size: (Int, Int)) { @session.resize(size) }

// Returns what's on the screen after these keys are typed.
pub fn Sitting.press(edit self, keys: Str = "") -> Frame {
  @session.send_keys(keys)
  @session.render((edit provider) => with ui.View = edit provider {
    view.show(edit @desk, edit @screen)
  })
}

// Returns the text on a new screen after these keys are typed, with each run of spaces as one.
pub fn type_keys(edit desk: Desk, keys: Str, size: (Int, Int) = (80, 24)) -> Text {
  var sitting = Sitting.new(desk, size)
  frame = sitting.press(keys)
  desk = sitting.desk
  frame.text().lines().map(line => single_spaced(line)).join("\n")
}

// The same, on a copy of the desk.
pub fn screen_after(take desk: Desk, keys: Str = "", size: (Int, Int) = (80, 24)) -> Text {
  type_keys(edit desk, keys, size)
}

pub fn single_spaced(text: Str) -> Text { text.words().list().join(" ") }

pub fn timeline_of(desk: Desk) -> Text { screen_after(desk, size: (200, 24)).lines()[1] }

// The rows of the tab bar and its list, in a window that's tall, and too narrow for the map.
fn tall_list(desk: Desk, tab: Tab) -> List<List<Run>> {
  var sitting = Sitting.new(desk, (side_width, 70))
  rows = sitting.press("{tab.key}").runs()
  [heading, list, _] = rows.split_where(row => text_of(row).starts_with("─"))
    else panic("the list has a rule above it and below it")
  heading.last_items(1) + list
}

fn text_of(row: [Run]) -> Text { row.map(run => run.text).join("") }

// The words in the tab bar and its list, with a space between each and the next.
pub fn listed(desk: Desk, tab: Tab) -> Text {
  single_spaced(tall_list(desk, tab).map(row => text_of(row)).join(" "))
}

// The colors in which a list has `text`.
pub fn colors_of(text: Str, desk: Desk, tab: Tab) -> List<tui.Color> {
  tall_list(desk, tab)
    .flat_map(row => row.filter(run => run.text.trim() == text))
    .map(run => run.style.color)
}

// The rows of the list beside the map, without the scroll bar.
pub fn list_rows(frame: Frame) -> List<Text> {
  side = frame.text().lines().map(line => {
    line.char_list().first_items(side_width).map(c => "{c}").join("").replace("┃", "")
  })

  copy side.split_where(row => row.starts_with("─")).get(1) else []
}

// What's highlighted in the list.
pub fn picked_rows(frame: Frame) -> Text {
  var side = Frame.new((side_width, frame.rows))
  side.put_frame(0, 0, frame)
  start = side.text().lines().find_where(row => row.starts_with("─")) else return ""
  side.runs()[start..]
    .map(row => text_of(row.filter(run => run.style.reverse)))
    .filter(row => not row.is_blank())
    .join("\n")
}

pub fn has_no_problem(desk: Desk) -> Bool { lists.problem_count(desk) == 0 }

pub fn has_move(text: Str, move: Str) -> Bool { text.contains("\n{move}") }

pub fn has_only_move(text: Str, move: Str) -> Bool {
  text.contains("1. {move}") and not text.contains("\n2. ")
}

pub const warning = "only after the moves above"

// What the list says of each move, without its number.
pub fn listed_moves(desk: Desk) -> List<Text> {
  var items = List<Text>()
  for word in listed(desk, :moves).words() {
    if word == "{items.size + 1}." {
      items.push("")
    } else if edit items.last() is some(item) {
      item.add(if item.is_empty() { word } else { " {word}" })
    }
  }

  items
}

// Each move's heading, with a ! if it ends with the warning.
pub fn headings(desk: Desk) -> List<Text> {
  listed_moves(desk).map(item => {
    (move, rest) = item.cut('+')
    gain = rest?.words().first() else panic("it has a gain")
    "{move}+{gain}{if item.ends_with(warning) { "!" } else { "" }}"
  })
}

// The names that Moves gives as held.
pub fn held_line(desk: Desk) -> Text? {
  (_, rest) = listed(desk, :moves).cut_text("Held: ")
  (try rest).cut_text(" No move").0.cut_text(" 1. ").0
}
