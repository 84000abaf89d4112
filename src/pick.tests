// Which item is picked, as keys are pressed and the lists change.
import ./lists { Listing }
import ./samples {
  demo_desk, desk_with, free_line, lineup, moment, rota_header, shift_row, three_towns,
  two_going_off,
}
import ./screens {
  Sitting, down, end_key, held_line, home, left, list_rows, picked_rows, right, screen_after, up,
}

test "the map marks the move that's picked" {
  lines = free_line("12:00", "M1", "Ash") + free_line("12:00", "M2", "Ash")
  desk = desk_with(lines + free_line("12:00", "M3", "Ash"), three_towns())

  // Cedar is won first, and then Birch, which lies between Ash and Cedar.
  expect screen_after(desk).contains("▓/") and not screen_after(desk).contains("▓+")
  expect screen_after(desk, down).contains("▓+")
}

// The crew whose row is highlighted, whichever way its name is written.
fn picked_crew(frame: tui.Frame) -> Text? {
  rows = picked_rows(frame)
  (try rows.words().first_where(word => word.lower_ascii().starts_with("m"))).upper_ascii()
}

fn Sitting.crews_listed(self) -> List<Text> {
  Listing.new(@screen.tab, @desk).crews().map(name => name.upper_ascii())
}

type Crew = Int where 1 <= it <= 4
type Station = Int where 0 <= it < 4
const stations: List<Text> = ["Ring Road", "Eastwick", "Harbor", "Old Town"]

// What the coordinator doesn't do. A crew with no station is busy, or has no shift in the rota.
type News = reports(Crew, Station?) | rota_changes(Crew, Station?) | time_passes | file_is_lost

// What the coordinator does before it.
type Turn = waits | goes_down | goes_up | types_letter | looks_later | looks_earlier

fn Sitting.take_in(edit self, news: News, edit lines: Text) {
  now = @desk.now + if news is :time_passes { 11m } else { 1s }
  match news {
    :reports(crew, some(at)) =>
      lines.add("{now},m{crew},free,{stations[at]},{stations[at]},{now + 8h}\n")
    :reports(crew, none) => lines.add("{now},M{crew},busy\n")
    :rota_changes(crew, some(at)) =>
      @desk.follow_rota(rota_header + shift_row("M{crew}", stations[at], "12:05", "20:00"))
    :rota_changes(_, none) => @desk.follow_rota(rota_header)
    :time_passes => {}
    :file_is_lost => return @desk.lose_file("it's gone", now)
  }

  @desk.follow(lines, now)
}

test "no news passes the pick to another crew, and h holds the one that's highlighted" (
  starts: [Station; 2],
  is_on_crews: Bool,
  steps: [(Turn, News); 5],
) {
  var lines = free_line("12:00", "M2", stations[starts[0]], "12:30")
    + free_line("12:00", "M4", stations[starts[1]])
  var sitting = Sitting.new(demo_desk(lines), (80, 40)), has_left = false
  letter = if is_on_crews { "c" } else { "m" }
  _ = sitting.press(letter)
  for (turn, news) in steps {
    before = picked_crew(sitting.press(["", down, up, letter, right, left][Int(turn)]))
    first = sitting.crews_listed().first().map(crew => Text(crew))
    if has_left {
      has_left =
        not (turn is :types_letter or (turn is :goes_down | :goes_up and first is not none))
      expect before == if has_left { none } else { first }
    }

    sitting.take_in(news, edit lines)
    frame = sitting.press()
    if before is some(crew) and sitting.crews_listed().find(crew) is some(row) {
      // The list and the map are as if its row had just been picked.
      expect frame.runs()
        == Sitting.new(sitting.desk, (80, 40)).press(letter + down.repeat(row)).runs()
    } else if before is not none or has_left {
      has_left = true
      expect picked_crew(frame) is none and not frame.text().contains("+ won")
    }
  }

  picked = picked_crew(sitting.press())
  _ = sitting.press("h")
  can_hold = sitting.desk.chosen is none
    and sitting.desk.present.crews().any(crew => crew.name.upper_ascii() == picked)
  held = sitting.desk.holds.names(sitting.desk.now).map(name => name.upper_ascii())
  expect held.size == Int(can_hold) and held.all(name => name == picked)
}

test "once the picked crew has left Crews, the list's keys pick again" {
  var sitting = Sitting.new(demo_desk(lineup(["Ring Road", "Eastwick", "Harbor"])))
  expect picked_crew(sitting.press("c{down}")) == "M2"
  sitting.desk.follow(
    lineup(["Ring Road", "Eastwick", "Harbor"]).replace("M2", "M4").into_bytes(),
    moment("12:00"),
  )
  frame = sitting.press("h")
  expect picked_crew(frame) is none
    and frame.text().contains("M4")
    and held_line(sitting.desk) is none

  (key, crew) = each(
    (up, "M1"),
    (down, "M1"),
    ("{down}{down}", "M3"),
    ("c", "M1"),
    (home, "M1"),
    (end_key, "M4"),
  )
  expect picked_crew(sitting.press(key)) == crew
  expect picked_crew(sitting.press("{home}{down}")) == "M3"
}

test "the first move to be listed is picked, and a forecast keeps the picked row" {
  var sitting = Sitting.new(demo_desk(""))
  _ = sitting.press()
  sitting.desk.follow(two_going_off().into_bytes(), moment("12:00"))
  expect picked_rows(sitting.press()).starts_with("1. ")
  expect picked_rows(sitting.press(down)).starts_with("2. ")
  expect picked_rows(sitting.press(right)).starts_with("2. ")
  expect picked_rows(sitting.press(right)).starts_with("1. ")
}

test "on Gaps, the pick keeps its row when the list changes" {
  lines = lineup(["Ring Road"]) + free_line("12:02", "M2", "Eastwick")
  var sitting = Sitting.new(demo_desk(lines, :replay))
  expect picked_rows(sitting.press("g{down}")).starts_with("Eastwick")
  sitting.desk.tick(moment("12:05"))
  frame = sitting.press()
  expect picked_rows(frame).starts_with("Harbor") and list_rows(frame)[2].starts_with("Harbor")
}
