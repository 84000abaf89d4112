// The status file's rules for late, tied, bad and deleted lines, as the screen shows them.
import ./feed { Mode }
import ./samples {
  busy_line, demo_desk, desk_with, free_line, free_line_at, moment, one_out, rota_desk, shift_row,
  stamp, status_line,
}
import ./screens { has_no_problem, headings, listed, screen_after, timeline_of }

test "a bad line is flagged on every tab, and can't send the terminal commands" {
  desk = desk_with(one_out() + free_line("12:00", "M1", "\x1b[2J"))
  expect screen_after(desk).contains("Problems 1!")
  text = screen_after(desk, "p")
  expect text.contains("Line 3: there's no place") and not text.contains("\x1b")
}

test "a crew whose newer line has gone from the file is listed as a problem" {
  var desk = desk_with(one_out() + busy_line("11:58", "M1"))
  desk.follow(one_out(), moment("12:00"))
  text = screen_after(desk, "p")
  expect text.contains(" 0 of 2 crews free") and text.contains("M1 needs a new line")
}

test "a free line that's sent again doesn't undo a call or a rest in the same minute" {
  (status, mode) = (each("busy", "resting"), each(Mode.all))
  free = free_line("12:00", "M1", "Old Town")
  out = demo_desk(free + status_line("12:00", "M1", status), mode, "12:01")
  expect listed(out, :crews).contains("M1 {status}") and out.lines.problem_count() == 0

  repeated = demo_desk(free + status_line("12:00", "M1", status) + free, mode, "12:01")
  expect listed(repeated, :crews).contains("M1 unclear see Problems")
  expect screen_after(repeated).contains("8 min: 0 of") and repeated.lines.problem_count() == 1
  expect listed(repeated, :problems)
    .contains("Line 3: it says free, but a busy or resting line has the same time")
}

test "a free line that's a second later than a call frees the crew" {
  free = free_line("12:00", "M1", "Old Town")
  lines =
    free + busy_line("12:00", "M1") + free + free_line_at(moment("12:00") + 1s, "M1", "Old Town")
  text = screen_after(demo_desk(lines, each(Mode.all), "12:01"), "c")
  expect text.contains("M1 free") and text.contains("8 min: 37,900 of")
}

test "a relief crew takes over a name in the minute that it goes off" {
  desk = demo_desk(
    status_line("12:00", "M1", "off") + free_line("12:00", "M1", "Old Town"),
    each(Mode.all),
    "12:01",
  )
  text = screen_after(desk, "c")
  expect text.contains("M1 free") and text.contains("8 min: 37,900 of")
  expect desk.lines.problem_count() == 0
}

test "deleting a call doesn't free its crew by a line with the same time" {
  free = free_line("12:00", "M1", "Old Town")
  m2_free = free_line("12:00", "M2", "Eastwick")
  var desk = demo_desk(free + busy_line("12:00", "M1") + m2_free, :live, "12:01")
  desk.follow((free + m2_free).into_bytes(), moment("12:01"))
  expect listed(desk, :crews).contains("M1 unclear see Problems M2 free")
  expect listed(desk, :problems).contains("M1 needs a new line")

  desk.follow((free + m2_free + free_line("12:01", "M1", "Old Town")).into_bytes(), moment("12:01"))
  expect listed(desk, :crews).contains("M1 free") and desk.lines.problem_count() == 0
}

test "a free line that's sent again doesn't undo a call, though its sender's clock is fast" {
  noon = moment("12:00")
  var contents = each("", free_line("11:55", "M1", "Ring Road"))
  var desk = demo_desk(contents)
  free = free_line_at(noon + 70s, "M1", "Ring Road")
  for (line, now) in [(free, noon), ("{noon + 76s},M1,busy\n", noon + 6s)] {
    contents.add(line)
    desk.follow(contents, now)
  }

  if each(false, true) {
    contents.clear()
    desk.follow(contents, noon + 15s)
  }

  contents.add(free)
  for now in [noon + 16s, noon + 90s] {
    desk.follow(contents, now)
    expect desk.shown.covered == 0 and headings(desk).is_empty() and not has_no_problem(desk)
  }

  contents.add(free_line_at(noon + 100s, "M1", "Ring Road"))
  desk.follow(contents, noon + 100s)
  expect desk.shown.covered == 27_800
}

test "a call that's dated ahead holds until its time, unless that's over 15 minutes away" {
  (ahead, covered) = each((10m, 0), (15m, 0), (15m + 1s, 27_800), (24h, 27_800))
  var contents = free_line("11:55", "M1", "Ring Road")
  var desk = demo_desk(contents)
  contents.add("{moment("12:00") + ahead},M1,busy\n")
  desk.follow(contents, moment("12:00"))
  expect desk.shown.covered == 0 and listed(desk, :problems).contains("Line 2: it's dated in the")

  contents.add(free_line("12:05", "M1", "Ring Road"))
  desk.follow(contents, moment("12:05"))
  expect desk.shown.covered == covered
  expect listed(desk, :problems).contains("Line 3: it says free") == (covered == 0)

  later = moment("12:01") + min(ahead, 15m)
  contents.add(free_line_at(later, "M1", "Ring Road"))
  desk.follow(contents, later)
  expect desk.shown.covered == 27_800
}

test "a garbled call isn't forgotten when the file is emptied before its crew reports" {
  (crew, rest) = each(("Medic 1", ",Medic 1 busy"), ("Medic 1", " Medic 1 busy"), ("M1", ",M1busy"))
  var desk = demo_desk("")
  desk.follow("{stamp("12:00")}{rest}\n", moment("12:00"))
  desk.follow("", moment("12:00") + 2s)
  late = free_line("11:59", crew, "Ring Road")
  desk.follow(late, moment("12:00") + 4s)
  expect desk.shown.covered == 0 and listed(desk, :crews).contains("{crew} unclear")
  expect listed(desk, :problems).contains("{crew} needs a new line")

  desk.follow((late + free_line("12:01", crew, "Ring Road")).into_bytes(), moment("12:01"))
  expect desk.shown.covered == 27_800 and has_no_problem(desk)
}

test "a garbled call isn't forgotten when an older copy of the file is put back" {
  first_copy = free_line("11:59", "Medic 1", "Ring Road")
  var desk = demo_desk(first_copy)
  desk.follow("", moment("12:00"))
  desk.follow("{stamp("12:00")},Medic 1 busy\n", moment("12:00"))
  desk.follow(first_copy, moment("12:00") + 2s)
  expect desk.shown.covered == 0 and listed(desk, :crews).contains("Medic 1 unclear")
  expect listed(desk, :problems).contains("Medic 1 needs a new line")
}

test "Problems says what the file had, when a call is deleted from it" {
  (clock, what) = each(
    ("12:00", "a later one"),
    ("11:59", "a busy or resting one with the same time"),
    ("11:58", "a problem below this one"),
  )
  first_copy = free_line("11:59", "M1", "Ring Road")
  var desk = demo_desk(first_copy)
  desk.follow((first_copy + busy_line(clock, "M1")).into_bytes(), desk.now)
  desk.follow(first_copy, desk.now)
  expect desk.shown.covered == 0 and listed(desk, :crews).contains("M1 unclear")
  expect listed(desk, :problems)
    .ends_with("1! M1 needs a new line: the file had {what} before it changed")
}

test "a call with no line ending is forgotten if it's cut from the file" {
  first_copy = free_line("11:59", "M1", "Ring Road")
  var desk = demo_desk(first_copy)
  desk.follow((first_copy + busy_line("12:00", "M1").trim()).into_bytes(), desk.now)
  expect listed(desk, :crews).contains("M1 unclear")
  desk.follow(first_copy, desk.now)
  expect desk.shown.covered == 27_800 and has_no_problem(desk)
}

test "a replay doesn't remember a call that's deleted" {
  free = free_line("11:55", "M1", "Ring Road")
  var desk = demo_desk(free + busy_line("11:58", "M1"), :replay)
  expect listed(desk, :crews).contains("M1 busy")
  desk.follow(free, desk.now)
  expect desk.shown.covered == 27_800 and has_no_problem(desk)
}

test "a call that was dated far ahead comes within 15 minutes if the file is edited later" {
  is_edited = each(false, true)
  var contents = free_line("11:55", "M1", "Ring Road")
  var desk = demo_desk(contents)
  contents.add(busy_line("12:20", "M1"))
  desk.follow(contents, moment("12:00"))
  if is_edited { contents = "# day shift\n{contents}" }
  desk.follow(contents, moment("12:06"))
  contents.add(free_line("12:07", "M1", "Ring Road"))
  desk.follow(contents, moment("12:07"))
  expect desk.shown.covered == if is_edited { 0 } else { 27_800 }
  expect listed(desk, :crews).contains("M1 unclear") == is_edited
}

test "a deleted bad line only counts against free lines" {
  first_copy = status_line("11:00", "M1", "off")
  var desk = rota_desk(first_copy, shift_row("M1", "Ring Road", "13:00", "20:00"))
  desk.follow((first_copy + "2027-01-08T12:00Z,M1,bussy\n").into_bytes(), desk.now)
  expect listed(desk, :crews).contains("M1 unclear") and timeline_of(desk) == "Now 0.0%"
  desk.follow(first_copy, desk.now)
  expect listed(desk, :crews).contains("M1 off duty") and has_no_problem(desk)
  expect timeline_of(desk) == "Now 0.0% → 13:00 M1 on 26.6% → 20:00 M1 off 0.0%"
}
