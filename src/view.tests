import ./samples {
  demo_desk, desk_with, free_line, lineup, moment, one_out, rota_desk, rota_header, shift_row,
  three_towns, two_going_off,
}
import ./screens {
  Sitting, down, end_key, escape, has_move, headings, held_line, home, left, list_keys, list_rows,
  listed_moves, page_down, page_up, picked_rows, right, screen_after, single_spaced, up, warning,
}

test "the headline has the covered total" {
  expected = "LIVE 12:00:00 22.9% covered in 8 min: 1,200 of 5,230, 1 of 2 crews free\n"
  expect screen_after(desk_with(one_out())).starts_with(expected)
}

test "+ zooms in on the selected gap, and - zooms out" {
  expect screen_after(desk_with(one_out()), "g").contains("Ash")
  expect not screen_after(desk_with(one_out()), "g+++").contains("Ash")
  expect screen_after(desk_with(one_out()), "g+++---").contains("Ash")
}

test "the arrows step through the shift ends, and a forecast says that it's one" {
  desk = desk_with(free_line("12:00", "M1", "Birch") + free_line("12:00", "M2", "Dale", "13:00"))
  expect screen_after(desk).contains("Now 100.0% → 13:00 M2 off 23.5% → 20:00 M1 off 0.0%")

  later = screen_after(desk, "g{right}")
  expect later.starts_with("FORECAST for 13:00 23.5% covered")
    and later.contains("Dale new gap, 4,000")
  expect screen_after(desk, "{right}{left}").starts_with("LIVE")
  expect screen_after(desk, "{right}{right}{escape}").starts_with("LIVE")
}

test "the best post for an extra crew is named, and follows the forecast" {
  desk = desk_with(free_line("12:00", "M1", "Birch") + free_line("12:00", "M2", "Dale", "13:00"))
  expect screen_after(desk).contains("adds nobody at any post")
  expect screen_after(desk, right).contains("at Dale adds 4,000")
  expect screen_after(desk, right).count("★") == 2
}

test "in a forecast, the map and the lists leave out the crews that will have gone" {
  desk = desk_with(free_line("12:00", "M1", "Birch") + free_line("12:00", "M2", "Dale", "13:00"))

  // The legend has a sample of a gap's pattern.
  expect screen_after(desk, "g").count("//") == 1
  gaps = screen_after(desk, "g{right}")
  expect gaps.count("//") > 1 and gaps.contains("M1 is 15 min away")
  expect gaps.contains("1 of 2 crews free") and gaps.contains("\nNow 100.0%")
  expect screen_after(desk, "c").contains("M2 free")
  expect screen_after(desk, "c{right}").contains("M2 off duty")
}

test "the timeline keeps the shift end that's on show in view" {
  lines = [1, 2, 3, 4].map(n => free_line("12:00", "M{n}", "Ash", "1{n + 2}:00")).join("")
  expect screen_after(desk_with(lines), right.repeat(3))
    .contains("Now 22.9% … → 14:00 M2 off 22.9% → 15:00 M3 off 22.9% → 16:00 M4 off 0.0%")
}

test "the map marks the move that's picked" {
  lines = free_line("12:00", "M1", "Ash") + free_line("12:00", "M2", "Ash")
  desk = desk_with(lines + free_line("12:00", "M3", "Ash"), three_towns())

  // Cedar is won first, and then Birch, which lies between Ash and Cedar.
  expect screen_after(desk).contains("▓/") and not screen_after(desk).contains("▓+")
  expect screen_after(desk, down).contains("▓+")
}

fn six_crews() -> Text {
  lineup(["Millside", "Cold Ash", "Ring Road", "Millside", "Southfield", "Newlands"])
}

test "a move at the foot of the list isn't shown without its warning" {
  desk = demo_desk(six_crews(), :replay)
  expect headings(desk)[4] == "M6 to Eastwick +1,300!"
  text = screen_after(desk)
  expect has_move(text, "4. M2 to Mere End") and text.contains("but 1,200 lose cover")
  expect not text.contains("5. M6") or text.contains(warning) or text.contains("cut short")

  picked = screen_after(desk, down.repeat(4))
  expect has_move(picked, "5. M6 to Eastwick +1,300") and picked.contains(warning)
  expect not picked.contains("cut short")
}

type Side = Int where 0 <= it <= 100
type Press = Int where 0 <= it < 12

test "no keys or size of screen make it panic" (presses: [Press; 8], columns: Side, rows: Side) {
  keys = ["m", "g", "c", "p", "h", "+", "-", left, right, up, down, end_key]
  var desk = desk_with(one_out() + free_line("12:00", "M3", "Ash", "13:00") + "oops\n")
  if each(false, true) {
    desk.follow_rota(
      rota_header
        + shift_row("M4", "Ash", "12:05", "14:00")
        + shift_row("M5", "Dale", "08:00", "14:00")
    )
    desk.tick(desk.now)
  }

  _ = screen_after(desk, presses.map(press => keys[press]).join(""), (columns, rows))
}

// What a move says, however that's wrapped.
fn letters(text: Str) -> List<Char> { text.char_list().filter(c => not c.is_space()).sorted() }

// Each move whose first line is in view, by its number, with the text of its rows.
fn moves_in_view(frame: tui.Frame) -> List<(Int, Text)> {
  var found = List<(Int, Text)>()
  for row in list_rows(frame) {
    if row.cut('.') is (digits, some(_)) and digits.parse_digits(10) is some(number) {
      found.push((number, ""))
    }

    if edit found.last() is some(move) { move.1.add(row.replace(" ", "")) }
  }

  found
}

type Columns = Int where 1 <= it <= 40
type Height = Int where 1 <= it <= 40
type ListKey = Int where 0 <= it < 6

test "in a window of any size, each move in view is whole, or says that it's cut short" (
  steps: [(Columns, Height, ListKey); 6],
  has_relief: Bool,
) {
  // Some of these moves lose cover, some rely on relief and some have the warning.
  rows = if has_relief { shift_row("Relief 1", "Ring Road", "12:03", "20:00") } else { "" }
  var sitting = Sitting.new(rota_desk(six_crews(), rows))
  whole = listed_moves(sitting.desk)
  expect whole.any(move => move.contains("rely on relief")) == has_relief
  for (columns, height, key) in steps {
    sitting.resize((columns, height))
    for keys in ["", list_keys[key][..]] {
      for (number, text) in moves_in_view(sitting.press(keys)) {
        expect letters(text) == letters("{number}.{whole[number - 1]}")
          or text.ends_with("cutshort")
      }
    }
  }
}

test "the keys reach every move, and the picked one is whole wherever there's room for it" {
  var sitting = Sitting.new(demo_desk(six_crews(), :replay), each((80, 24), (80, 15), (24, 24)))
  whole = listed_moves(sitting.desk)
  expect whole.size == 5
  for (keys, number) in [
    ("", 1),
    (up, 1),
    (down, 2),
    (down, 3),
    (down, 4),
    (down, 5),
    (down, 5),
    (up, 4),
    (home, 1),
    (end_key, 5),
    (page_up.repeat(5), 1),
    (page_down.repeat(5), 5),
  ] {
    frame = sitting.press(keys)
    expect picked_rows(frame).starts_with("{number}. ") and frame.text().contains("┃")
    expect letters(picked_rows(frame)) == letters("{number}.{whole[number - 1]}")
  }
}

test "a window with next to no room for the list shows no part of a move" {
  var sitting = Sitting.new(demo_desk(six_crews(), :replay), (30, 7))
  expect moves_in_view(sitting.press()).is_empty()
}

test "a move that's too tall for the list shows what it can, and says that it's cut short" {
  desk = demo_desk(six_crews(), :replay)
  var sitting = Sitting.new(desk, (80, 11))
  expect list_rows(sitting.press(down.repeat(4))).map(row => single_spaced(row))
    == ["5. M6 to Eastwick +1,300", "5 min from Newlands", "cut short"]
}

// The crew whose row is highlighted, whichever way its name is written.
fn picked_crew(frame: tui.Frame) -> Text? {
  rows = picked_rows(frame)
  (try rows.words().first_where(word => word.lower_ascii().starts_with("m"))).upper_ascii()
}

fn Sitting.crews_listed(self) -> List<Text> {
  @screen.tab.crew_names(@desk).map(name => name.upper_ascii())
}

type Crew = Int where 1 <= it <= 4
type Station = Int where 0 <= it < 4
const stations: List<Text> = ["Ring Road", "Eastwick", "Harbor", "Old Town"]

// What the coordinator doesn't do. A crew with no station is busy, or has no shift in the rota.
type News = reports(Crew, Station?) | rota_changes(Crew, Station?) | time_passes | file_is_lost

// What the coordinator does before it.
type Turn = waits | goes_down | goes_up | types_letter | looks_later | looks_earlier

fn Sitting.take_in(edit self, news: News, edit lines: Text) {
  now = @desk.now + if news is :time_passes { 11m } else { 1s }
  match news {
    :reports(crew, some(at)) =>
      lines.add("{now},m{crew},free,{stations[at]},{stations[at]},{now + 8h}\n")
    :reports(crew, none) => lines.add("{now},M{crew},busy\n")
    :rota_changes(crew, some(at)) =>
      @desk.follow_rota(rota_header + shift_row("M{crew}", stations[at], "12:05", "20:00"))
    :rota_changes(_, none) => @desk.follow_rota(rota_header)
    :time_passes => {}
    :file_is_lost => return @desk.lose_file("it's gone", now)
  }

  @desk.follow(lines, now)
}

test "no news passes the pick to another crew, and h holds the one that's highlighted" (
  starts: [Station; 2],
  is_on_crews: Bool,
  steps: [(Turn, News); 5],
) {
  var lines = free_line("12:00", "M2", stations[starts[0]], "12:30")
    + free_line("12:00", "M4", stations[starts[1]])
  var sitting = Sitting.new(demo_desk(lines), (80, 40)), has_left = false
  letter = if is_on_crews { "c" } else { "m" }
  _ = sitting.press(letter)
  for (turn, news) in steps {
    before = picked_crew(sitting.press(["", down, up, letter, right, left][Int(turn)]))
    first = sitting.crews_listed().first().map(crew => Text(crew))
    if has_left {
      has_left =
        not (turn is :types_letter or (turn is :goes_down | :goes_up and first is not none))
      expect before == if has_left { none } else { first }
    }

    sitting.take_in(news, edit lines)
    frame = sitting.press()
    if before is some(crew) and sitting.crews_listed().find(crew) is some(row) {
      // The list and the map are as if its row had just been picked.
      expect frame.runs()
        == Sitting.new(sitting.desk, (80, 40)).press(letter + down.repeat(row)).runs()
    } else if before is not none or has_left {
      has_left = true
      expect picked_crew(frame) is none and not frame.text().contains("+ won")
    }
  }

  picked = picked_crew(sitting.press())
  _ = sitting.press("h")
  can_hold = sitting.desk.chosen is none
    and sitting.desk.present.crews().any(crew => crew.name.upper_ascii() == picked)
  held = sitting.desk.holds.names(sitting.desk.now).map(name => name.upper_ascii())
  expect held.size == Int(can_hold) and held.all(name => name == picked)
}

test "once the picked crew has left Crews, the list's keys pick again" {
  var sitting = Sitting.new(demo_desk(lineup(["Ring Road", "Eastwick", "Harbor"])))
  expect picked_crew(sitting.press("c{down}")) == "M2"
  sitting.desk.follow(
    lineup(["Ring Road", "Eastwick", "Harbor"]).replace("M2", "M4").into_bytes(),
    moment("12:00"),
  )
  frame = sitting.press("h")
  expect picked_crew(frame) is none
    and frame.text().contains("M4")
    and held_line(sitting.desk) is none

  (key, crew) = each(
    (up, "M1"),
    (down, "M1"),
    ("{down}{down}", "M3"),
    ("c", "M1"),
    (home, "M1"),
    (end_key, "M4"),
  )
  expect picked_crew(sitting.press(key)) == crew
  expect picked_crew(sitting.press("{home}{down}")) == "M3"
}

test "the first move to be listed is picked, and a forecast keeps the picked row" {
  var sitting = Sitting.new(demo_desk(""))
  _ = sitting.press()
  sitting.desk.follow(two_going_off().into_bytes(), moment("12:00"))
  expect picked_rows(sitting.press()).starts_with("1. ")
  expect picked_rows(sitting.press(down)).starts_with("2. ")
  expect picked_rows(sitting.press(right)).starts_with("2. ")
  expect picked_rows(sitting.press(right)).starts_with("1. ")
}
