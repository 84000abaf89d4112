// What the rota adds to the forecasts, the moves and the problems on the screen.
import ./desk { Desk }
import ./feed { Mode }
import ./lists { Listing }
import ./pick { Pick }
import ./samples {
  busy_line, demo, demo_desk, free_line, moment, rota_desk, rota_header, shift_row, stamp,
  status_line,
}
import ./screens {
  colors_of, has_move, has_no_problem, headings, listed, listed_moves, right, screen_after,
  timeline_of, type_keys,
}

// M1 is at Ring Road, and M2 at Stonebridge until 13:00, when M3 is to start at Eastwick.
fn handover_lines() -> Text {
  free_line("12:00", "M1", "Ring Road") + free_line("12:00", "M2", "Stonebridge", "13:00")
}

fn handover_rows() -> Text {
  shift_row("M1", "Ring Road", "08:00", "20:00")
    + shift_row("M2", "Stonebridge", "08:00", "13:00")
    + shift_row("M3", "Eastwick", "13:00", "21:00")
}

const handover_timeline =
  "Now 51.4% → 13:00 M2 off, M3 on 49.0% → 20:00 M1 off 22.3% → 21:00 M3 off 0.0%"

test "an expected crew's start and end have forecasts, which count it" {
  desk = rota_desk(handover_lines(), handover_rows(), each(Mode.all))
  expect desk.shown.covered == 53_600 and has_no_problem(desk)
  expect screen_after(desk).lines()[1] == handover_timeline

  later = screen_after(desk, right)
  expect later.contains(" 51,100 of ") and later.contains("at Old Town adds 21,400")
  expect has_move(later, "1. M1 to Old Town +10,100")
    and has_move(later, "2. M3 to Stonebridge +2,500")
  expect later.contains("leave by 20:53") and not later.contains("\n3. ")
}

test "a forecast tells an expected crew from a free one, in its headline, list and map" {
  desk = rota_desk(handover_lines(), handover_rows())
  expect screen_after(desk, right, (100, 24)).contains(", 1 of 2 crews free, 1 expected\n")
  later = screen_after(desk, "c{right}")
  expect later.contains("1 expected\n") and later.contains("(M3)") and not later.contains("(M1)")
  expect later.contains("M3 expected") and later.contains("13:00 to 21:00 at Eastwick")

  for keys in ["c", "c{right.repeat(3)}"] {
    text = screen_after(desk, keys)
    expect not text.contains("expected") and not text.contains("(M3)")
  }
}

test "a crew is listed once, as expected only in a forecast within its next shift" {
  rows = shift_row("M1", "Ring Road", "08:00", "13:00")
    + shift_row("M1", "Stonebridge", "13:00", "21:00")
  (line, at_first, at_last) = each(
    (free_line("12:00", "M1", "Ring Road", "13:00"), "M1 free until", "M1 off duty"),
    ("", "M1 missing", "M1 missing"),
  )
  var desk = rota_desk(line, rows)
  expect listed(desk, :crews).contains(at_first)
  desk.show_later()
  expect listed(desk, :crews).ends_with("M1 expected 13:00 to 21:00 at Stonebridge")
  expect Listing.new(:crews, desk).size() == 1
    and Listing.new(:crews, desk).marks(Pick.new()).focus == demo().find("Stonebridge")
  desk.show_later()
  expect listed(desk, :crews).contains(at_last)
}

test "a crew's next shift is expected only if it's off duty or will be by then" {
  rows = shift_row("M1", "Ring Road", "08:00", "13:00")
    + shift_row("M1", "Stonebridge", "13:00", "21:00")
  relieved = "Now 0.0% → 13:00 M1 on 24.7% → 21:00 M1 off 0.0%"
  (lines, expected) = each(
    (
      free_line("12:00", "M1", "Ring Road", "13:00"),
      "Now 26.6% → 13:00 M1 off, M1 on 24.7% → 21:00 M1 off 0.0%",
    ),
    (free_line("12:00", "M1", "Ring Road", "13:30"), "Now 26.6% → 13:30 M1 off 0.0%"),
    (free_line("11:00", "M1", "Ring Road", "13:00"), "Now 0.0%"),
    (busy_line("12:00", "M1"), "Now 0.0%"),
    (status_line("12:00", "M1", "resting"), "Now 0.0%"),
    (status_line("12:00", "M1", "off") + status_line("12:00", "M1", "bussy"), "Now 0.0%"),
    (status_line("12:00", "M1", "off"), relieved),
    (free_line("11:00", "m1", "Ring Road", "12:00"), relieved),
  )
  expect timeline_of(rota_desk(lines, rows)) == expected
}

test "while the rota is wrong or lost, all else is as with no rota" {
  var desk = rota_desk(handover_lines(), handover_rows())
  row = each(
    shift_row("m3", "Harbor", "20:00", "23:00"),
    shift_row("M4", "Nowhere", "14:00", "22:00"),
    shift_row("M4", "Harbor", "14:00", "14:00"),
    "",
  )
  if row == "" {
    desk.lose_rota("it's gone")
  } else {
    desk.follow_rota(rota_header + handover_rows() + row)
  }

  desk.tick(desk.now)
  expect listed(desk, :problems)
    .contains(if row == "" { "1! The rota can't be read" } else { "1! Rota line 5:" })
  expect timeline_of(desk) == "Now 51.4% → 13:00 M2 off 26.6% → 20:00 M1 off 0.0%"

  desk.follow_rota(rota_header + handover_rows())
  desk.tick(desk.now)
  expect timeline_of(desk) == handover_timeline and has_no_problem(desk)
}

test "a forecast stays on show if the shift that it was for goes from the rota" {
  first_row = shift_row("M1", "Ring Road", "08:00", "20:00")
  rows = first_row + shift_row("M3", "Eastwick", "13:00", "21:00")
  var desk = rota_desk(free_line("12:00", "M1", "Ring Road"), rows, :replay)
  expect type_keys(edit desk, right).starts_with("FORECAST for 13:00")
  expect desk.shown.covered == 51_100

  desk.follow_rota(rota_header + first_row)
  desk.tick(desk.now)
  expect screen_after(desk).starts_with("FORECAST for 13:00") and desk.shown.covered == 27_800
  expect timeline_of(desk) == "Now 26.6% → 20:00 M1 off 0.0%"
  expect screen_after(desk, right).starts_with("FORECAST for 20:00")
}

test "a start or an end gets its forecast once it's 24 hours ahead" {
  rows = "M3,Eastwick,2027-01-09T11:00Z,2027-01-09T19:00Z\nM4,Harbor,2027-01-09T13:00Z,2027-01-09T21:00Z\n"
  var desk = rota_desk("", rows)
  expect timeline_of(desk) == "Now 0.0% → 2027-01-09 11:00 M3 on 22.3%" and has_no_problem(desk)
  expect screen_after(desk, right).contains(" 23,300 of ")
  desk.tick(moment("13:00") - 1ms)
  expect desk.shift_changes.size == 1
  desk.tick(moment("13:00"))
  expect desk.shift_changes.size == 2
}

test "a free crew's shift end counts its relief, however far ahead that is" {
  line = "{stamp("12:00")},M1,free,Ring Road,Ring Road,2027-01-10T08:00Z\n"
  desk = rota_desk(line, "M3,Eastwick,2027-01-10T08:00Z,2027-01-10T20:00Z\n")
  expect timeline_of(desk) == "Now 26.6% → 2027-01-10 08:00 M1 off, M3 on 22.3%"
}

test "the timeline names two crews in order, and counts three" {
  rows = shift_row("M3", "Eastwick", "13:00", "21:00")
    + shift_row("M1", "Eastwick", "13:00", "14:00")
    + shift_row("M2", "Eastwick", "13:00", "21:00")
  expect timeline_of(rota_desk("", rows))
    == "Now 0.0% → 13:00 3 crews on 22.3% → 14:00 M1 off 22.3% → 21:00 M2+M3 off 0.0%"
}

test "the timeline drops the change before the one on show, if there's no room for both" {
  var rows = ""
  for n in 1..=3 {
    for hour in 13..16 {
      rows.add(shift_row("M{n}", "Eastwick", "{hour}:00", "{hour + 1}:00"))
    }
  }

  (desk, keys) = (rota_desk("", rows), right.repeat(3))
  expect screen_after(desk, keys).contains("Now 0.0% … → 15:00 3 crews off, 3 crews on 22.3% → ")
  expect screen_after(desk, keys, (120, 24)).contains("Now 0.0% … → 14:00 3 crews off")
}

test "a crew isn't sent to a gap that relief will have closed when it arrives" {
  lines = free_line("12:00", "M1", "Eastwick") + free_line("12:00", "M2", "Old Town", "12:10")
  rows =
    shift_row("M1", "Eastwick", "08:00", "20:00") + shift_row("M2", "Old Town", "08:00", "12:10")
  var desk = demo_desk(lines, each(Mode.all))
  expect headings(desk) == ["M1 to Old Town +14,600"] and desk.shown.covered == 61_200

  desk.follow_rota(rota_header + rows + shift_row("M3", "Old Town", "12:10", "20:00"))
  desk.tick(desk.now)
  expect headings(desk) == ["M1 to Stonebridge +2,500"] and desk.shown.covered == 61_200
  expect listed(desk, :moves).ends_with("but 9,000 lose cover")
}

// M1 is at Ring Road, where M2 is to start at `start`.
fn relieved_at(start: Str) -> Desk {
  rota_desk(
    free_line("12:00", "M1", "Ring Road"),
    shift_row("M1", "Ring Road", "08:00", "20:00") + shift_row("M2", "Ring Road", start, "20:00"),
  )
}

test "a crew is sent away once its relief will have started by its arrival" {
  (start, move, ending) = each(
    ("12:11", "M1 to Stonebridge +25,800", "leave by 19:48 27,800 rely on relief"),
    ("12:15", "M1 to Eastwick +23,300", "leave by 19:41 27,800 rely on relief"),
    ("12:30", "M1 to Old Town +10,100", "but 11,300 lose cover"),
  )
  expect headings(relieved_at(start)) == [move]
    and listed(relieved_at(start), :moves).ends_with(ending)
}

test "those who rely on relief come after the losses, in a warning color" {
  // Of the places that M1 leaves, M2 reaches just Millside and College.
  rows =
    shift_row("M1", "Ring Road", "08:00", "20:00") + shift_row("M2", "Old Town", "12:05", "20:00")
  desk = rota_desk(free_line("12:00", "M1", "Ring Road"), rows)
  expect listed(desk, :moves).ends_with("but 11,300 lose cover 16,500 rely on relief")
  expect colors_of("16,500 rely on relief", desk, :moves) == [:yellow]
}

test "residents rely on relief as soon as the clock puts the arrival at the shift change" {
  lines = free_line("12:00", "M1", "Ring Road") + free_line("12:00", "M2", "Ring Road", "12:12")
  var desk = rota_desk(lines, shift_row("M3", "Ring Road", "12:12", "20:00"))
  desk.tick(moment("12:00") + 30s - 1ms)
  both: List<Text> = ["M1 to Stonebridge +25,800", "M2 to Elm Park +4,300"]
  expect headings(desk) == both and not listed(desk, :moves).contains("rely")
  desk.tick(moment("12:00") + 30s)
  expect headings(desk) == both and listed_moves(desk)[0].ends_with("27,800 rely on relief")
}

test "a move that only a nearing start makes the best appears within a minute" {
  var desk = relieved_at("12:15")
  desk.tick(moment("12:03") + 29s)
  expect headings(desk) == ["M1 to Eastwick +23,300"]
  desk.tick(moment("12:04") + 29s)
  expect headings(desk) == ["M1 to Stonebridge +25,800"]
}

test "a move stops counting on a crew as soon as it has failed to start" {
  var desk = relieved_at("12:11")
  desk.tick(moment("12:11") - 1ms)
  expect headings(desk) == ["M1 to Stonebridge +25,800"]
  desk.tick(moment("12:11"))
  expect headings(desk) == ["M1 to Old Town +10,100"]
}

test "a relief crew is missing until it reports, and counts only then" {
  (lines, mode) = (handover_lines() + free_line("13:00", "M1", "Ring Road"), each(Mode.all))
  late = rota_desk(lines, handover_rows(), mode, "13:01")
  expect listed(late, :crews)
    .ends_with("M2 off duty shift end 13:00 M3 missing due at Eastwick at 13:00")
  expect colors_of("missing", late, :crews) == [:yellow]
  expect listed(late, :problems).ends_with("1! M3 is missing: it was due at Eastwick at 13:00")
  expect timeline_of(late) == "Now 26.6% → 20:00 M1 off 0.0%"

  came =
    rota_desk(lines + free_line("13:00", "M3", "Eastwick", "21:00"), handover_rows(), mode, "13:01")
  expect came.present.covered == 51_100 and has_no_problem(came)
}

test "only a crew that's off duty or has no report is missing, from its start until its end" {
  (line, is_away) = each(
    ("", true),
    ("{stamp("11:00")},m1,off\n", true),
    (free_line("11:00", "M1", "Harbor", "12:00"), true),
    (free_line("11:00", "M1", "Harbor"), false),
    (free_line("12:00", "M1", "Harbor"), false),
    (busy_line("12:00", "M1"), false),
    (status_line("12:00", "M1", "resting"), false),
    (busy_line("12:00", "M1") + status_line("12:00", "M1", "bussy"), false),
  )
  (start, end, is_running) =
    each(("12:00", "12:01", true), ("12:01", "20:00", false), ("08:00", "12:00", false))
  desk = rota_desk(line, shift_row("M1", "Harbor", start, end))
  expect listed(desk, :crews).contains("missing") == (is_away and is_running)
  expect listed(desk, :problems).contains("missing") == (is_away and is_running)
  expect Listing.new(:crews, desk).size() == Int(line != "" or is_running)
}

test "nobody is expected or missing while the status file can't be read" {
  var desk = rota_desk("", handover_rows())
  expect lists.problem_count(desk) == 2 and desk.shift_changes.size == 2
  desk.lose_file("it's gone", moment("12:00"))
  expect has_no_problem(desk) and timeline_of(desk) == "Now 0.0%"
}

test "a crew with no row in the rota is a problem unless it's off duty, and counts as before" {
  more = busy_line("12:00", "Ml") + free_line("12:00", "M7", "Harbor") + "{stamp("12:00")},M8,off\n"
  desk = rota_desk(handover_lines() + more, handover_rows())
  reason = "has no row in the rota, so it may be misspelled"
  expect listed(desk, :problems).ends_with("Problems 2! M7 {reason} Ml {reason}")
  expect listed(desk, :crews).contains("M1 free") and desk.present.covered == 73_500
}

test "the rota's problems are listed above the status file's" {
  desk = rota_desk(busy_line("12:00", "M7") + "oops\n", shift_row("M1", "Harbor", "08:00", "20:00"))
  text = listed(desk, :problems)
  expect text.contains("3! M1 is missing") and text.contains("08:00 M7 has no row")
  expect text.contains("misspelled Line 2:")
}
