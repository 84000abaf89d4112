import ./feed { Mode }
import ./samples {
  busy_line, demo, demo_desk, desk_with, free_line, lineup, moment, one_out, rota_desk, rota_header,
  shift_row, stamp, status_line, three_towns, two_going_off,
}
import ./screens {
  Sitting, colors_of, down, end_key, escape, has_move, has_no_problem, has_only_move, headings,
  held_line, home, left, list_keys, list_rows, listed, listed_moves, page_down, page_up,
  picked_rows, right, screen_after, single_spaced, timeline_of, type_keys, up, warning,
}

test "the headline has the covered total" {
  expected = "LIVE 12:00:00 22.9% covered in 8 min: 1,200 of 5,230, 1 of 2 crews free\n"
  expect screen_after(desk_with(one_out())).starts_with(expected)
}

test "+ zooms in on the selected gap, and - zooms out" {
  expect screen_after(desk_with(one_out()), "g").contains("Ash")
  expect not screen_after(desk_with(one_out()), "g+++").contains("Ash")
  expect screen_after(desk_with(one_out()), "g+++---").contains("Ash")
}

test "the arrows step through the shift ends, and a forecast says that it's one" {
  desk = desk_with(free_line("12:00", "M1", "Birch") + free_line("12:00", "M2", "Dale", "13:00"))
  expect screen_after(desk).contains("Now 100.0% → 13:00 M2 off 23.5% → 20:00 M1 off 0.0%")

  later = screen_after(desk, "g{right}")
  expect later.starts_with("FORECAST for 13:00 23.5% covered")
    and later.contains("Dale new gap, 4,000")
  expect screen_after(desk, "{right}{left}").starts_with("LIVE")
  expect screen_after(desk, "{right}{right}{escape}").starts_with("LIVE")
}

test "the best post for an extra crew is named, and follows the forecast" {
  desk = desk_with(free_line("12:00", "M1", "Birch") + free_line("12:00", "M2", "Dale", "13:00"))
  expect screen_after(desk).contains("adds nobody at any post")
  expect screen_after(desk, right).contains("at Dale adds 4,000")
  expect screen_after(desk, right).count("★") == 2
}

test "in a forecast, the map and the lists leave out the crews that will have gone" {
  desk = desk_with(free_line("12:00", "M1", "Birch") + free_line("12:00", "M2", "Dale", "13:00"))

  // The legend has a sample of a gap's pattern.
  expect screen_after(desk, "g").count("//") == 1
  gaps = screen_after(desk, "g{right}")
  expect gaps.count("//") > 1 and gaps.contains("M1 is 15 min away")
  expect gaps.contains("1 of 2 crews free") and gaps.contains("\nNow 100.0%")
  expect screen_after(desk, "c").contains("M2 free")
  expect screen_after(desk, "c{right}").contains("M2 off duty")
}

test "the timeline keeps the shift end that's on show in view" {
  lines = [1, 2, 3, 4].map(n => free_line("12:00", "M{n}", "Ash", "1{n + 2}:00")).join("")
  expect screen_after(desk_with(lines), right.repeat(3))
    .contains("Now 22.9% … → 14:00 M2 off 22.9% → 15:00 M3 off 22.9% → 16:00 M4 off 0.0%")
}

test "the map marks the move that's picked" {
  lines = free_line("12:00", "M1", "Ash") + free_line("12:00", "M2", "Ash")
  desk = desk_with(lines + free_line("12:00", "M3", "Ash"), three_towns())

  // Cedar is won first, and then Birch, which lies between Ash and Cedar.
  expect screen_after(desk).contains("▓/") and not screen_after(desk).contains("▓+")
  expect screen_after(desk, down).contains("▓+")
}

// M1 is at Ring Road, and M2 at Stonebridge until 13:00, when M3 is to start at Eastwick.
fn handover_lines() -> Text {
  free_line("12:00", "M1", "Ring Road") + free_line("12:00", "M2", "Stonebridge", "13:00")
}

fn handover_rows() -> Text {
  shift_row("M1", "Ring Road", "08:00", "20:00")
    + shift_row("M2", "Stonebridge", "08:00", "13:00")
    + shift_row("M3", "Eastwick", "13:00", "21:00")
}

const handover_timeline =
  "Now 51.4% → 13:00 M2 off, M3 on 49.0% → 20:00 M1 off 22.3% → 21:00 M3 off 0.0%"

test "an expected crew's start and end have forecasts, which count it" {
  desk = rota_desk(handover_lines(), handover_rows(), each(Mode.all))
  expect desk.shown.covered == 53_600 and has_no_problem(desk)
  expect screen_after(desk).lines()[1] == handover_timeline

  later = screen_after(desk, right)
  expect later.contains(" 51,100 of ") and later.contains("at Old Town adds 21,400")
  expect has_move(later, "1. M1 to Old Town +10,100")
    and has_move(later, "2. M3 to Stonebridge +2,500")
  expect later.contains("leave by 20:53") and not later.contains("\n3. ")
}

test "a forecast tells an expected crew from a free one, in its headline, list and map" {
  desk = rota_desk(handover_lines(), handover_rows())
  expect screen_after(desk, right, (100, 24)).contains(", 1 of 2 crews free, 1 expected\n")
  later = screen_after(desk, "c{right}")
  expect later.contains("1 expected\n") and later.contains("(M3)") and not later.contains("(M1)")
  expect later.contains("M3 expected") and later.contains("13:00 to 21:00 at Eastwick")

  for keys in ["c", "c{right.repeat(3)}"] {
    text = screen_after(desk, keys)
    expect not text.contains("expected") and not text.contains("(M3)")
  }
}

test "a crew is listed once, as expected only in a forecast within its next shift" {
  rows = shift_row("M1", "Ring Road", "08:00", "13:00")
    + shift_row("M1", "Stonebridge", "13:00", "21:00")
  (line, at_first, at_last) = each(
    (free_line("12:00", "M1", "Ring Road", "13:00"), "M1 free until", "M1 off duty"),
    ("", "M1 missing", "M1 missing"),
  )
  var desk = rota_desk(line, rows)
  expect listed(desk, :crews).contains(at_first)
  desk.show_later()
  expect listed(desk, :crews).ends_with("M1 expected 13:00 to 21:00 at Stonebridge")
  expect Tab.crews.size(desk) == 1 and Tab.crews.marks(0, desk).focus == demo().find("Stonebridge")
  desk.show_later()
  expect listed(desk, :crews).contains(at_last)
}

test "a crew's next shift is expected only if it's off duty or will be by then" {
  rows = shift_row("M1", "Ring Road", "08:00", "13:00")
    + shift_row("M1", "Stonebridge", "13:00", "21:00")
  relieved = "Now 0.0% → 13:00 M1 on 24.7% → 21:00 M1 off 0.0%"
  (lines, expected) = each(
    (
      free_line("12:00", "M1", "Ring Road", "13:00"),
      "Now 26.6% → 13:00 M1 off, M1 on 24.7% → 21:00 M1 off 0.0%",
    ),
    (free_line("12:00", "M1", "Ring Road", "13:30"), "Now 26.6% → 13:30 M1 off 0.0%"),
    (free_line("11:00", "M1", "Ring Road", "13:00"), "Now 0.0%"),
    (busy_line("12:00", "M1"), "Now 0.0%"),
    (status_line("12:00", "M1", "resting"), "Now 0.0%"),
    (status_line("12:00", "M1", "off") + status_line("12:00", "M1", "bussy"), "Now 0.0%"),
    (status_line("12:00", "M1", "off"), relieved),
    (free_line("11:00", "m1", "Ring Road", "12:00"), relieved),
  )
  expect timeline_of(rota_desk(lines, rows)) == expected
}

test "while the rota is wrong or lost, all else is as with no rota" {
  var desk = rota_desk(handover_lines(), handover_rows())
  row = each(
    shift_row("m3", "Harbor", "20:00", "23:00"),
    shift_row("M4", "Nowhere", "14:00", "22:00"),
    shift_row("M4", "Harbor", "14:00", "14:00"),
    "",
  )
  if row == "" {
    desk.lose_rota("it's gone")
  } else {
    desk.follow_rota(rota_header + handover_rows() + row)
  }

  desk.tick(desk.now)
  expect listed(desk, :problems)
    .contains(if row == "" { "1! The rota can't be read" } else { "1! Rota line 5:" })
  expect timeline_of(desk) == "Now 51.4% → 13:00 M2 off 26.6% → 20:00 M1 off 0.0%"

  desk.follow_rota(rota_header + handover_rows())
  desk.tick(desk.now)
  expect timeline_of(desk) == handover_timeline and has_no_problem(desk)
}

test "a start or an end gets its forecast once it's 24 hours ahead" {
  rows = "M3,Eastwick,2027-01-09T11:00Z,2027-01-09T19:00Z\nM4,Harbor,2027-01-09T13:00Z,2027-01-09T21:00Z\n"
  var desk = rota_desk("", rows)
  expect timeline_of(desk) == "Now 0.0% → 2027-01-09 11:00 M3 on 22.3%" and has_no_problem(desk)
  expect screen_after(desk, right).contains(" 23,300 of ")
  desk.tick(moment("13:00") - 1ms)
  expect desk.shift_changes.size == 1
  desk.tick(moment("13:00"))
  expect desk.shift_changes.size == 2
}

test "a free crew's shift end counts its relief, however far ahead that is" {
  line = "{stamp("12:00")},M1,free,Ring Road,Ring Road,2027-01-10T08:00Z\n"
  desk = rota_desk(line, "M3,Eastwick,2027-01-10T08:00Z,2027-01-10T20:00Z\n")
  expect timeline_of(desk) == "Now 26.6% → 2027-01-10 08:00 M1 off, M3 on 22.3%"
}

test "the timeline names two crews in order, and counts three" {
  rows = shift_row("M3", "Eastwick", "13:00", "21:00")
    + shift_row("M1", "Eastwick", "13:00", "14:00")
    + shift_row("M2", "Eastwick", "13:00", "21:00")
  expect timeline_of(rota_desk("", rows))
    == "Now 0.0% → 13:00 3 crews on 22.3% → 14:00 M1 off 22.3% → 21:00 M2+M3 off 0.0%"
}

test "the timeline drops the change before the one on show, if there's no room for both" {
  var rows = ""
  for n in 1..=3 {
    for hour in 13..16 {
      rows.add(shift_row("M{n}", "Eastwick", "{hour}:00", "{hour + 1}:00"))
    }
  }

  (desk, keys) = (rota_desk("", rows), right.repeat(3))
  expect screen_after(desk, keys).contains("Now 0.0% … → 15:00 3 crews off, 3 crews on 22.3% → ")
  expect screen_after(desk, keys, (120, 24)).contains("Now 0.0% … → 14:00 3 crews off")
}

test "a crew isn't sent to a gap that relief will have closed when it arrives" {
  lines = free_line("12:00", "M1", "Eastwick") + free_line("12:00", "M2", "Old Town", "12:10")
  rows =
    shift_row("M1", "Eastwick", "08:00", "20:00") + shift_row("M2", "Old Town", "08:00", "12:10")
  var desk = demo_desk(lines, each(Mode.all))
  expect headings(desk) == ["M1 to Old Town +14,600"] and desk.shown.covered == 61_200

  desk.follow_rota(rota_header + rows + shift_row("M3", "Old Town", "12:10", "20:00"))
  desk.tick(desk.now)
  expect headings(desk) == ["M1 to Stonebridge +2,500"] and desk.shown.covered == 61_200
  expect listed(desk, :moves).ends_with("but 9,000 lose cover")
}

// M1 is at Ring Road, where M2 is to start at `start`.
fn relieved_at(start: Str) -> Desk {
  rota_desk(
    free_line("12:00", "M1", "Ring Road"),
    shift_row("M1", "Ring Road", "08:00", "20:00") + shift_row("M2", "Ring Road", start, "20:00"),
  )
}

test "a crew is sent away once its relief will have started by its arrival" {
  (start, move, ending) = each(
    ("12:11", "M1 to Stonebridge +25,800", "leave by 19:48 27,800 rely on relief"),
    ("12:15", "M1 to Eastwick +23,300", "leave by 19:41 27,800 rely on relief"),
    ("12:30", "M1 to Old Town +10,100", "but 11,300 lose cover"),
  )
  expect headings(relieved_at(start)) == [move]
    and listed(relieved_at(start), :moves).ends_with(ending)
}

test "those who rely on relief come after the losses, in a warning color" {
  // Of the places that M1 leaves, M2 reaches just Millside and College.
  rows =
    shift_row("M1", "Ring Road", "08:00", "20:00") + shift_row("M2", "Old Town", "12:05", "20:00")
  desk = rota_desk(free_line("12:00", "M1", "Ring Road"), rows)
  expect listed(desk, :moves).ends_with("but 11,300 lose cover 16,500 rely on relief")
  expect colors_of("16,500 rely on relief", desk, :moves) == [:yellow]
}

test "residents rely on relief as soon as the clock puts the arrival at the shift change" {
  lines = free_line("12:00", "M1", "Ring Road") + free_line("12:00", "M2", "Ring Road", "12:12")
  var desk = rota_desk(lines, shift_row("M3", "Ring Road", "12:12", "20:00"))
  desk.tick(moment("12:00") + 30s - 1ms)
  both: List<Text> = ["M1 to Stonebridge +25,800", "M2 to Elm Park +4,300"]
  expect headings(desk) == both and not listed(desk, :moves).contains("rely")
  desk.tick(moment("12:00") + 30s)
  expect headings(desk) == both and listed_moves(desk)[0].ends_with("27,800 rely on relief")
}

test "a move that only a nearing start makes the best appears within a minute" {
  var desk = relieved_at("12:15")
  desk.tick(moment("12:03") + 29s)
  expect headings(desk) == ["M1 to Eastwick +23,300"]
  desk.tick(moment("12:04") + 29s)
  expect headings(desk) == ["M1 to Stonebridge +25,800"]
}

test "a move stops counting on a crew as soon as it has failed to start" {
  var desk = relieved_at("12:11")
  desk.tick(moment("12:11") - 1ms)
  expect headings(desk) == ["M1 to Stonebridge +25,800"]
  desk.tick(moment("12:11"))
  expect headings(desk) == ["M1 to Old Town +10,100"]
}

test "a relief crew is missing until it reports, and counts only then" {
  (lines, mode) = (handover_lines() + free_line("13:00", "M1", "Ring Road"), each(Mode.all))
  late = rota_desk(lines, handover_rows(), mode, "13:01")
  expect listed(late, :crews)
    .ends_with("M2 off duty shift end 13:00 M3 missing due at Eastwick at 13:00")
  expect colors_of("missing", late, :crews) == [:yellow]
  expect listed(late, :problems).ends_with("1! M3 is missing: it was due at Eastwick at 13:00")
  expect timeline_of(late) == "Now 26.6% → 20:00 M1 off 0.0%"

  came =
    rota_desk(lines + free_line("13:00", "M3", "Eastwick", "21:00"), handover_rows(), mode, "13:01")
  expect came.present.covered == 51_100 and has_no_problem(came)
}

test "only a crew that's off duty or has no report is missing, from its start until its end" {
  (line, is_away) = each(
    ("", true),
    ("{stamp("11:00")},m1,off\n", true),
    (free_line("11:00", "M1", "Harbor", "12:00"), true),
    (free_line("11:00", "M1", "Harbor"), false),
    (free_line("12:00", "M1", "Harbor"), false),
    (busy_line("12:00", "M1"), false),
    (status_line("12:00", "M1", "resting"), false),
    (busy_line("12:00", "M1") + status_line("12:00", "M1", "bussy"), false),
  )
  (start, end, is_running) =
    each(("12:00", "12:01", true), ("12:01", "20:00", false), ("08:00", "12:00", false))
  desk = rota_desk(line, shift_row("M1", "Harbor", start, end))
  expect listed(desk, :crews).contains("missing") == (is_away and is_running)
  expect listed(desk, :problems).contains("missing") == (is_away and is_running)
  expect Tab.crews.size(desk) == Int(line != "" or is_running)
}

test "nobody is expected or missing while the status file can't be read" {
  var desk = rota_desk("", handover_rows())
  expect Tab.problems.size(desk) == 2 and desk.shift_changes.size == 2
  desk.lose_file("it's gone", moment("12:00"))
  expect has_no_problem(desk) and timeline_of(desk) == "Now 0.0%"
}

test "a crew with no row in the rota is a problem unless it's off duty, and counts as before" {
  more = busy_line("12:00", "Ml") + free_line("12:00", "M7", "Harbor") + "{stamp("12:00")},M8,off\n"
  desk = rota_desk(handover_lines() + more, handover_rows())
  reason = "has no row in the rota, so it may be misspelled"
  expect listed(desk, :problems).ends_with("Problems 2! M7 {reason} Ml {reason}")
  expect listed(desk, :crews).contains("M1 free") and desk.present.covered == 73_500
}

test "the rota's problems are listed above the status file's" {
  desk = rota_desk(busy_line("12:00", "M7") + "oops\n", shift_row("M1", "Harbor", "08:00", "20:00"))
  text = listed(desk, :problems)
  expect text.contains("3! M1 is missing") and text.contains("08:00 M7 has no row")
  expect text.contains("misspelled Line 2:")
}

fn six_crews() -> Text {
  lineup(["Millside", "Cold Ash", "Ring Road", "Millside", "Southfield", "Newlands"])
}

test "a move at the foot of the list isn't shown without its warning" {
  desk = demo_desk(six_crews(), :replay)
  expect headings(desk)[4] == "M6 to Eastwick +1,300!"
  text = screen_after(desk)
  expect has_move(text, "4. M2 to Mere End") and text.contains("but 1,200 lose cover")
  expect not text.contains("5. M6") or text.contains(warning) or text.contains("cut short")

  picked = screen_after(desk, down.repeat(4))
  expect has_move(picked, "5. M6 to Eastwick +1,300") and picked.contains(warning)
  expect not picked.contains("cut short")
}

test "h takes the picked move off the list, and its crew is still cover" {
  var desk = demo_desk(lineup(["Ring Road"]), :replay)
  expect headings(desk) == ["M1 to Old Town +10,100"] and held_line(desk) is none
  text = type_keys(edit desk, "h")
  expect headings(desk).is_empty() and text.contains("\nHeld: M1")
  expect text.contains("Held crews are left out.")
  expect text.contains(" 27,800 of ") and text.contains("1 of 1 crews free")
  expect text.contains("at Stonebridge adds 25,800")
  expect listed(desk, :crews).ends_with("M1 free until 20:00 at Ring Road held until 12:20")

  desk.tick(moment("12:15"))
  expect headings(desk).is_empty() and held_line(desk) == "M1"
  desk.tick(moment("12:20"))
  expect headings(desk) == ["M1 to Old Town +10,100"]
  expect not screen_after(desk, each("m", "c")).lower_ascii().contains("held")
}

test "several crews can be held, and one released from Crews" {
  var desk = demo_desk(lineup(["Ring Road", "Eastwick"]), :replay)
  expect headings(desk) == ["M1 to Old Town +10,100", "M2 to Stonebridge +2,500"]
  first = type_keys(edit desk, "h")
  expect has_only_move(first, "M2 to Stonebridge +2,500") and held_line(desk) == "M1"
  second = type_keys(edit desk, "h")
  expect headings(desk).is_empty() and held_line(desk) == "M1, M2"
  third = type_keys(edit desk, "chm")
  expect has_only_move(third, "M1 to Old Town +10,100") and held_line(desk) == "M2"
  expect [first, second, third].all(text => text.contains(" 51,100 of "))
}

test "h holds the move that's picked, and the pick stays on the list" {
  var desk = demo_desk(lineup(["Ring Road", "Eastwick"]), :replay)
  expect screen_after(desk, "{down}hh").contains("\nHeld: M1, M2")
  _ = type_keys(edit desk, "{down}h")
  expect headings(desk) == ["M1 to Old Town +10,100"] and held_line(desk) == "M2"
}

test "the moves below a held crew's no longer count on it" {
  var desk = demo_desk(lineup(["Old Town"; 4]), :replay)
  expect headings(desk)[..2] == ["M1 to Stonebridge +25,800", "M2 to Elm Park +15,600"]
  _ = type_keys(edit desk, "h")
  expect headings(desk)
    == ["M2 to Stonebridge +25,800", "M3 to Elm Park +15,600", "M4 to Eastwick +9,000"]
}

test "Held names every crew, however many there are, above the moves that are left" {
  var desk = demo_desk(lineup(["Old Town"; 40]), :replay)
  names = List.filled_by(39, number => "M{number + 2}")
  for name in names { desk.toggle_hold(name) }
  expect held_line(desk) == names.sorted().join(", ")
  expect has_only_move(screen_after(desk), "M1 to Stonebridge +25,800")
}

test "each hold has its own 20 minutes" {
  var desk = demo_desk(lineup(["Ring Road", "Eastwick"]), :replay)
  _ = type_keys(edit desk, "c{down}h")
  desk.tick(moment("12:10"))
  _ = type_keys(edit desk, "ch")
  expect held_line(desk) == "M1, M2"
  desk.tick(moment("12:20"))
  expect headings(desk) == ["M2 to Stonebridge +2,500"] and held_line(desk) == "M1"
  expect listed(desk, :crews)
    .ends_with("at Ring Road held until 12:30 M2 free until 20:00 at Eastwick")
}

test "a hold lasts whatever its crew reports" {
  later = busy_line("12:02", "M1") + free_line("12:07", "M1", "Eastwick")
  var desk = demo_desk(lineup(["Ring Road"]) + later, :replay)
  _ = type_keys(edit desk, "h")
  desk.tick(moment("12:05"))
  expect desk.shown.covered == 0 and held_line(desk) == "M1"
  expect listed(desk, :crews).ends_with("M1 busy last heard 12:02 held until 12:20")
  expect not screen_after(desk, "ch").contains("held until")
  desk.tick(moment("12:10"))
  expect desk.shown.covered == 23_300 and headings(desk).is_empty()
  desk.tick(moment("12:20"))
  expect headings(desk) == ["M1 to Old Town +14,600"]
}

test "a forecast holds a crew only until its hold ends" {
  var desk = demo_desk(two_going_off(), :replay)
  _ = type_keys(edit desk, "ch")
  expect headings(desk) == ["M3 to Stonebridge +11,500"]
  expect timeline_of(desk)
    == "Now 49.0% → 12:10 M2 off 49.0% → 12:30 M3 off 26.6% → 20:00 M1 off 0.0%"

  expect type_keys(edit desk, right).starts_with("FORECAST for 12:10")
  expect headings(desk) == ["M3 to Stonebridge +2,500"] and held_line(desk) == "M1"
  expect listed(desk, :crews).contains("held until 12:20")

  expect type_keys(edit desk, right).starts_with("FORECAST for 12:30")
  expect headings(desk) == ["M1 to Old Town +10,100"] and held_line(desk) is none
  expect not listed(desk, :crews).contains("held")
}

test "h does nothing on Gaps or Problems, on a crew that isn't free, or in a forecast" {
  desk = demo_desk(two_going_off() + busy_line("12:00", "M4") + each("", "oops\n"), :replay)
  (keys, back) =
    each(("g", "m"), ("p", "m"), ("c{down.repeat(3)}", "m"), (right, left), ("c{right}", "{left}m"))
  expect screen_after(desk, "{keys}h") == screen_after(desk, keys)
  expect screen_after(desk, "{keys}h{back}") == screen_after(desk)
}

test "h doesn't release a crew in a forecast, or hold one with nothing picked" {
  desk = demo_desk(two_going_off(), :replay)
  expect screen_after(desk, "ch{right}h{left}m").contains("\nHeld: M1")
  expect not screen_after(demo_desk("", :replay), each("hm", "chm")).contains("Held")
  expect not screen_after(demo_desk(lineup(["Old Town"]), :replay), "h").contains("Held")
}

test "only the present's line of keys has h" {
  (desk, tab) = (demo_desk(two_going_off(), :replay), each("m", "g", "c", "p"))
  expect screen_after(desk, tab).contains("h hold")
  expect not screen_after(desk, "{tab}{right}").contains("h hold")
}

test "a hold lasts into its crew's next shift, and is listed while the crew is missing" {
  rows = shift_row("m1", "Ring Road", "12:10", "20:00")
  var desk = rota_desk(free_line("12:00", "M1", "Ring Road", "12:10"), rows)
  _ = type_keys(edit desk, "ch{right}")
  expect headings(desk).is_empty() and held_line(desk) == "M1"
  expect listed(desk, :crews).ends_with("m1 expected 12:10 to 20:00 at Ring Road held until 12:20")
  desk.tick(moment("12:10"))
  expect listed(desk, :crews).ends_with("m1 missing due at Ring Road at 12:10 held until 12:20")
  _ = type_keys(edit desk, "chh")
  expect held_line(desk) is none
}

type Side = Int where 0 <= it <= 100
type Press = Int where 0 <= it < 12

test "no keys or size of screen make it panic" (presses: [Press; 8], columns: Side, rows: Side) {
  keys = ["m", "g", "c", "p", "h", "+", "-", left, right, up, down, end_key]
  var desk = desk_with(one_out() + free_line("12:00", "M3", "Ash", "13:00") + "oops\n")
  if each(false, true) {
    desk.follow_rota(
      rota_header
        + shift_row("M4", "Ash", "12:05", "14:00")
        + shift_row("M5", "Dale", "08:00", "14:00")
    )
    desk.tick(desk.now)
  }

  _ = screen_after(desk, presses.map(press => keys[press]).join(""), (columns, rows))
}

// What a move says, however that's wrapped.
fn letters(text: Str) -> List<Char> { text.char_list().filter(c => not c.is_space()).sorted() }

// Each move whose first line is in view, by its number, with the text of its rows.
fn moves_in_view(frame: tui.Frame) -> List<(Int, Text)> {
  var found = List<(Int, Text)>()
  for row in list_rows(frame) {
    if row.cut('.') is (digits, some(_)) and digits.parse_digits(10) is some(number) {
      found.push((number, ""))
    }

    if edit found.last() is some(move) { move.1.add(row.replace(" ", "")) }
  }

  found
}

type Columns = Int where 1 <= it <= 40
type Height = Int where 1 <= it <= 40
type ListKey = Int where 0 <= it < 6

test "in a window of any size, each move in view is whole, or says that it's cut short" (
  steps: [(Columns, Height, ListKey); 6],
  has_relief: Bool,
) {
  // Some of these moves lose cover, some rely on relief and some have the warning.
  rows = if has_relief { shift_row("Relief 1", "Ring Road", "12:03", "20:00") } else { "" }
  var sitting = Sitting.new(rota_desk(six_crews(), rows))
  whole = listed_moves(sitting.desk)
  expect whole.any(move => move.contains("rely on relief")) == has_relief
  for (columns, height, key) in steps {
    sitting.resize((columns, height))
    for keys in ["", list_keys[key][..]] {
      for (number, text) in moves_in_view(sitting.press(keys)) {
        expect letters(text) == letters("{number}.{whole[number - 1]}")
          or text.ends_with("cutshort")
      }
    }
  }
}

test "the keys reach every move, and the picked one is whole wherever there's room for it" {
  var sitting = Sitting.new(demo_desk(six_crews(), :replay), each((80, 24), (80, 15), (24, 24)))
  whole = listed_moves(sitting.desk)
  expect whole.size == 5
  for (keys, number) in [
    ("", 1),
    (up, 1),
    (down, 2),
    (down, 3),
    (down, 4),
    (down, 5),
    (down, 5),
    (up, 4),
    (home, 1),
    (end_key, 5),
    (page_up.repeat(5), 1),
    (page_down.repeat(5), 5),
  ] {
    frame = sitting.press(keys)
    expect picked_rows(frame).starts_with("{number}. ") and frame.text().contains("┃")
    expect letters(picked_rows(frame)) == letters("{number}.{whole[number - 1]}")
  }
}

test "a window with next to no room for the list shows no part of a move" {
  var sitting = Sitting.new(demo_desk(six_crews(), :replay), (30, 7))
  expect moves_in_view(sitting.press()).is_empty()
}

test "a move that's too tall for the list shows what it can, and says that it's cut short" {
  desk = demo_desk(six_crews(), :replay)
  var sitting = Sitting.new(desk, (80, 11))
  expect list_rows(sitting.press(down.repeat(4))).map(row => single_spaced(row))
    == ["5. M6 to Eastwick +1,300", "5 min from Newlands", "cut short"]
}

// The crew whose row is highlighted, whichever way its name is written.
fn picked_crew(frame: tui.Frame) -> Text? {
  rows = picked_rows(frame)
  (try rows.words().first_where(word => word.lower_ascii().starts_with("m"))).upper_ascii()
}

fn Sitting.crews_listed(self) -> List<Text> {
  @screen.tab.crew_names(@desk).map(name => name.upper_ascii())
}

type Crew = Int where 1 <= it <= 4
type Station = Int where 0 <= it < 4
const stations: List<Text> = ["Ring Road", "Eastwick", "Harbor", "Old Town"]

// What the coordinator doesn't do. A crew with no station is busy, or has no shift in the rota.
type News = reports(Crew, Station?) | rota_changes(Crew, Station?) | time_passes | file_is_lost

// What the coordinator does before it.
type Turn = waits | goes_down | goes_up | types_letter | looks_later | looks_earlier

fn Sitting.take_in(edit self, news: News, edit lines: Text) {
  now = @desk.now + if news is :time_passes { 11m } else { 1s }
  match news {
    :reports(crew, some(at)) =>
      lines.add("{now},m{crew},free,{stations[at]},{stations[at]},{now + 8h}\n")
    :reports(crew, none) => lines.add("{now},M{crew},busy\n")
    :rota_changes(crew, some(at)) =>
      @desk.follow_rota(rota_header + shift_row("M{crew}", stations[at], "12:05", "20:00"))
    :rota_changes(_, none) => @desk.follow_rota(rota_header)
    :time_passes => {}
    :file_is_lost => return @desk.lose_file("it's gone", now)
  }

  @desk.follow(lines, now)
}

test "no news passes the pick to another crew, and h holds the one that's highlighted" (
  starts: [Station; 2],
  is_on_crews: Bool,
  steps: [(Turn, News); 5],
) {
  var lines = free_line("12:00", "M2", stations[starts[0]], "12:30")
    + free_line("12:00", "M4", stations[starts[1]])
  var sitting = Sitting.new(demo_desk(lines), (80, 40)), has_left = false
  letter = if is_on_crews { "c" } else { "m" }
  _ = sitting.press(letter)
  for (turn, news) in steps {
    before = picked_crew(sitting.press(["", down, up, letter, right, left][Int(turn)]))
    first = sitting.crews_listed().first().map(crew => Text(crew))
    if has_left {
      has_left =
        not (turn is :types_letter or (turn is :goes_down | :goes_up and first is not none))
      expect before == if has_left { none } else { first }
    }

    sitting.take_in(news, edit lines)
    frame = sitting.press()
    if before is some(crew) and sitting.crews_listed().find(crew) is some(row) {
      // The list and the map are as if its row had just been picked.
      expect frame.runs()
        == Sitting.new(sitting.desk, (80, 40)).press(letter + down.repeat(row)).runs()
    } else if before is not none or has_left {
      has_left = true
      expect picked_crew(frame) is none and not frame.text().contains("+ won")
    }
  }

  picked = picked_crew(sitting.press())
  _ = sitting.press("h")
  can_hold = sitting.desk.chosen is none
    and sitting.desk.present.crews().any(crew => crew.name.upper_ascii() == picked)
  held = sitting.desk.holds.names(sitting.desk.now).map(name => name.upper_ascii())
  expect held.size == Int(can_hold) and held.all(name => name == picked)
}

test "once the picked crew has left Crews, the list's keys pick again" {
  var sitting = Sitting.new(demo_desk(lineup(["Ring Road", "Eastwick", "Harbor"])))
  expect picked_crew(sitting.press("c{down}")) == "M2"
  sitting.desk.follow(
    lineup(["Ring Road", "Eastwick", "Harbor"]).replace("M2", "M4").into_bytes(),
    moment("12:00"),
  )
  frame = sitting.press("h")
  expect picked_crew(frame) is none
    and frame.text().contains("M4")
    and held_line(sitting.desk) is none

  (key, crew) = each(
    (up, "M1"),
    (down, "M1"),
    ("{down}{down}", "M3"),
    ("c", "M1"),
    (home, "M1"),
    (end_key, "M4"),
  )
  expect picked_crew(sitting.press(key)) == crew
  expect picked_crew(sitting.press("{home}{down}")) == "M3"
}

test "the first move to be listed is picked, and a forecast keeps the picked row" {
  var sitting = Sitting.new(demo_desk(""))
  _ = sitting.press()
  sitting.desk.follow(two_going_off().into_bytes(), moment("12:00"))
  expect picked_rows(sitting.press()).starts_with("1. ")
  expect picked_rows(sitting.press(down)).starts_with("2. ")
  expect picked_rows(sitting.press(right)).starts_with("2. ")
  expect picked_rows(sitting.press(right)).starts_with("1. ")
}
