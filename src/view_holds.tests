// Holding and releasing crews with h.
import ./samples {
  busy_line, demo_desk, free_line, lineup, moment, rota_desk, shift_row, two_going_off,
}
import ./screens {
  down, has_only_move, headings, held_line, left, listed, right, screen_after, timeline_of,
  type_keys,
}

test "h takes the picked move off the list, and its crew is still cover" {
  var desk = demo_desk(lineup(["Ring Road"]), :replay)
  expect headings(desk) == ["M1 to Old Town +10,100"] and held_line(desk) is none
  text = type_keys(edit desk, "h")
  expect headings(desk).is_empty() and text.contains("\nHeld: M1")
  expect text.contains("Held crews are left out.")
  expect text.contains(" 27,800 of ") and text.contains("1 of 1 crews free")
  expect text.contains("at Stonebridge adds 25,800")
  expect listed(desk, :crews).ends_with("M1 free until 20:00 at Ring Road held until 12:20")

  desk.tick(moment("12:15"))
  expect headings(desk).is_empty() and held_line(desk) == "M1"
  desk.tick(moment("12:20"))
  expect headings(desk) == ["M1 to Old Town +10,100"]
  expect not screen_after(desk, each("m", "c")).lower_ascii().contains("held")
}

test "several crews can be held, and one released from Crews" {
  var desk = demo_desk(lineup(["Ring Road", "Eastwick"]), :replay)
  expect headings(desk) == ["M1 to Old Town +10,100", "M2 to Stonebridge +2,500"]
  first = type_keys(edit desk, "h")
  expect has_only_move(first, "M2 to Stonebridge +2,500") and held_line(desk) == "M1"
  second = type_keys(edit desk, "h")
  expect headings(desk).is_empty() and held_line(desk) == "M1, M2"
  third = type_keys(edit desk, "chm")
  expect has_only_move(third, "M1 to Old Town +10,100") and held_line(desk) == "M2"
  expect [first, second, third].all(text => text.contains(" 51,100 of "))
}

test "h holds the move that's picked, and the pick stays on the list" {
  var desk = demo_desk(lineup(["Ring Road", "Eastwick"]), :replay)
  expect screen_after(desk, "{down}hh").contains("\nHeld: M1, M2")
  _ = type_keys(edit desk, "{down}h")
  expect headings(desk) == ["M1 to Old Town +10,100"] and held_line(desk) == "M2"
}

test "the moves below a held crew's no longer count on it" {
  var desk = demo_desk(lineup(["Old Town"; 4]), :replay)
  expect headings(desk)[..2] == ["M1 to Stonebridge +25,800", "M2 to Elm Park +15,600"]
  _ = type_keys(edit desk, "h")
  expect headings(desk)
    == ["M2 to Stonebridge +25,800", "M3 to Elm Park +15,600", "M4 to Eastwick +9,000"]
}

test "Held names every crew, however many there are, above the moves that are left" {
  var desk = demo_desk(lineup(["Old Town"; 40]), :replay)
  names = List.filled_by(39, number => "M{number + 2}")
  for name in names { desk.toggle_hold(name) }
  expect held_line(desk) == names.sorted().join(", ")
  expect has_only_move(screen_after(desk), "M1 to Stonebridge +25,800")
}

test "each hold has its own 20 minutes" {
  var desk = demo_desk(lineup(["Ring Road", "Eastwick"]), :replay)
  _ = type_keys(edit desk, "c{down}h")
  desk.tick(moment("12:10"))
  _ = type_keys(edit desk, "ch")
  expect held_line(desk) == "M1, M2"
  desk.tick(moment("12:20"))
  expect headings(desk) == ["M2 to Stonebridge +2,500"] and held_line(desk) == "M1"
  expect listed(desk, :crews)
    .ends_with("at Ring Road held until 12:30 M2 free until 20:00 at Eastwick")
}

test "a hold lasts whatever its crew reports" {
  later = busy_line("12:02", "M1") + free_line("12:07", "M1", "Eastwick")
  var desk = demo_desk(lineup(["Ring Road"]) + later, :replay)
  _ = type_keys(edit desk, "h")
  desk.tick(moment("12:05"))
  expect desk.shown.covered == 0 and held_line(desk) == "M1"
  expect listed(desk, :crews).ends_with("M1 busy last heard 12:02 held until 12:20")
  expect not screen_after(desk, "ch").contains("held until")
  desk.tick(moment("12:10"))
  expect desk.shown.covered == 23_300 and headings(desk).is_empty()
  desk.tick(moment("12:20"))
  expect headings(desk) == ["M1 to Old Town +14,600"]
}

test "a forecast holds a crew only until its hold ends" {
  var desk = demo_desk(two_going_off(), :replay)
  _ = type_keys(edit desk, "ch")
  expect headings(desk) == ["M3 to Stonebridge +11,500"]
  expect timeline_of(desk)
    == "Now 49.0% → 12:10 M2 off 49.0% → 12:30 M3 off 26.6% → 20:00 M1 off 0.0%"

  expect type_keys(edit desk, right).starts_with("FORECAST for 12:10")
  expect headings(desk) == ["M3 to Stonebridge +2,500"] and held_line(desk) == "M1"
  expect listed(desk, :crews).contains("held until 12:20")

  expect type_keys(edit desk, right).starts_with("FORECAST for 12:30")
  expect headings(desk) == ["M1 to Old Town +10,100"] and held_line(desk) is none
  expect not listed(desk, :crews).contains("held")
}

test "h does nothing on Gaps or Problems, on a crew that isn't free, or in a forecast" {
  desk = demo_desk(two_going_off() + busy_line("12:00", "M4") + each("", "oops\n"), :replay)
  (keys, back) =
    each(("g", "m"), ("p", "m"), ("c{down.repeat(3)}", "m"), (right, left), ("c{right}", "{left}m"))
  expect screen_after(desk, "{keys}h") == screen_after(desk, keys)
  expect screen_after(desk, "{keys}h{back}") == screen_after(desk)
}

test "h doesn't release a crew in a forecast, or hold one with nothing picked" {
  desk = demo_desk(two_going_off(), :replay)
  expect screen_after(desk, "ch{right}h{left}m").contains("\nHeld: M1")
  expect not screen_after(demo_desk("", :replay), each("hm", "chm")).contains("Held")
  expect not screen_after(demo_desk(lineup(["Old Town"]), :replay), "h").contains("Held")
}

test "only the present's line of keys has h" {
  (desk, tab) = (demo_desk(two_going_off(), :replay), each("m", "g", "c", "p"))
  expect screen_after(desk, tab).contains("h hold")
  expect not screen_after(desk, "{tab}{right}").contains("h hold")
}

test "a hold lasts into its crew's next shift, and is listed while the crew is missing" {
  rows = shift_row("m1", "Ring Road", "12:10", "20:00")
  var desk = rota_desk(free_line("12:00", "M1", "Ring Road", "12:10"), rows)
  _ = type_keys(edit desk, "ch{right}")
  expect headings(desk).is_empty() and held_line(desk) == "M1"
  expect listed(desk, :crews).ends_with("m1 expected 12:10 to 20:00 at Ring Road held until 12:20")
  desk.tick(moment("12:10"))
  expect listed(desk, :crews).ends_with("m1 missing due at Ring Road at 12:10 held until 12:20")
  _ = type_keys(edit desk, "chh")
  expect held_line(desk) is none
}
