// Rule 14, of the list of moves: each is shown whole, or says that it's cut short.
import ./samples { demo_desk, lineup, rota_desk, shift_row }
import ./screens {
  Sitting, down, end_key, has_move, headings, home, list_keys, list_rows, listed_moves, page_down,
  page_up, picked_rows, screen_after, single_spaced, up, warning,
}

fn six_crews() -> Text {
  lineup(["Millside", "Cold Ash", "Ring Road", "Millside", "Southfield", "Newlands"])
}

test "a move at the foot of the list isn't shown without its warning" {
  desk = demo_desk(six_crews(), :replay)
  expect headings(desk)[4] == "M6 to Eastwick +1,300!"
  text = screen_after(desk)
  expect has_move(text, "4. M2 to Mere End") and text.contains("but 1,200 lose cover")
  expect not text.contains("5. M6") or text.contains(warning) or text.contains("cut short")

  picked = screen_after(desk, down.repeat(4))
  expect has_move(picked, "5. M6 to Eastwick +1,300") and picked.contains(warning)
  expect not picked.contains("cut short")
}

// What a move says, however that's wrapped.
fn letters(text: Str) -> List<Char> { text.char_list().filter(c => not c.is_space()).sorted() }

// Each move whose first line is in view, by its number, with the text of its rows.
fn moves_in_view(frame: tui.Frame) -> List<(Int, Text)> {
  var found = List<(Int, Text)>()
  for row in list_rows(frame) {
    if row.cut('.') is (digits, some(_)) and digits.parse_digits(10) is some(number) {
      found.push((number, ""))
    }

    if edit found.last() is some(move) { move.1.add(row.replace(" ", "")) }
  }

  found
}

type Columns = Int where 1 <= it <= 40
type Height = Int where 1 <= it <= 40
type ListKey = Int where 0 <= it < 6

test "in a window of any size, each move in view is whole, or says that it's cut short" (
  steps: [(Columns, Height, ListKey); 6],
  has_relief: Bool,
) {
  // Some of these moves lose cover, some rely on relief and some have the warning.
  rows = if has_relief { shift_row("Relief 1", "Ring Road", "12:03", "20:00") } else { "" }
  var sitting = Sitting.new(rota_desk(six_crews(), rows))
  whole = listed_moves(sitting.desk)
  expect whole.any(move => move.contains("rely on relief")) == has_relief
  for (columns, height, key) in steps {
    sitting.resize((columns, height))
    for keys in ["", list_keys[key][..]] {
      for (number, text) in moves_in_view(sitting.press(keys)) {
        expect letters(text) == letters("{number}.{whole[number - 1]}")
          or text.ends_with("cutshort")
      }
    }
  }
}

test "the keys reach every move, and the picked one is whole wherever there's room for it" {
  var sitting = Sitting.new(demo_desk(six_crews(), :replay), each((80, 24), (80, 15), (24, 24)))
  whole = listed_moves(sitting.desk)
  expect whole.size == 5
  for (keys, number) in [
    ("", 1),
    (up, 1),
    (down, 2),
    (down, 3),
    (down, 4),
    (down, 5),
    (down, 5),
    (up, 4),
    (home, 1),
    (end_key, 5),
    (page_up.repeat(5), 1),
    (page_down.repeat(5), 5),
  ] {
    frame = sitting.press(keys)
    expect picked_rows(frame).starts_with("{number}. ") and frame.text().contains("┃")
    expect letters(picked_rows(frame)) == letters("{number}.{whole[number - 1]}")
  }
}

test "a window with next to no room for the list shows no part of a move" {
  var sitting = Sitting.new(demo_desk(six_crews(), :replay), (30, 7))
  expect moves_in_view(sitting.press()).is_empty()
}

test "a move that's too tall for the list shows what it can, and says that it's cut short" {
  desk = demo_desk(six_crews(), :replay)
  var sitting = Sitting.new(desk, (80, 11))
  expect list_rows(sitting.press(down.repeat(4))).map(row => single_spaced(row))
    == ["5. M6 to Eastwick +1,300", "5 min from Newlands", "cut short"]
}
