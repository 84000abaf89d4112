import ./samples { demo_desk, desk_with, free_line, one_out, rota_header, shift_row }
import ./screens { Sitting, down, end_key, escape, left, right, screen_after, up }

test "the headline has the covered total" {
  expected = "LIVE 12:00:00 22.9% covered in 8 min: 1,200 of 5,230, 1 of 2 crews free\n"
  expect screen_after(desk_with(one_out())).starts_with(expected)
}

test "+ zooms in on the picked gap, and - zooms out" {
  expect screen_after(desk_with(one_out()), "g").contains("Ash")
  expect not screen_after(desk_with(one_out()), "g+++").contains("Ash")
  expect screen_after(desk_with(one_out()), "g+++---").contains("Ash")
}

test "the arrows step through the shift ends, and a forecast says that it's one" {
  desk = desk_with(free_line("12:00", "M1", "Birch") + free_line("12:00", "M2", "Dale", "13:00"))
  expect screen_after(desk).contains("Now 100.0% → 13:00 M2 off 23.5% → 20:00 M1 off 0.0%")

  later = screen_after(desk, "g{right}")
  expect later.starts_with("FORECAST for 13:00 23.5% covered")
    and later.contains("Dale new gap, 4,000")
  expect screen_after(desk, "{right}{left}").starts_with("LIVE")
  expect screen_after(desk, "{right}{right}{escape}").starts_with("LIVE")
}

test "the best post for an extra crew is named, and follows the forecast" {
  desk = desk_with(free_line("12:00", "M1", "Birch") + free_line("12:00", "M2", "Dale", "13:00"))
  expect screen_after(desk).contains("adds nobody at any post")
  expect screen_after(desk, right).contains("at Dale adds 4,000")
  expect screen_after(desk, right).count("★") == 2
}

test "in a forecast, the map and the lists leave out the crews that will have gone" {
  desk = desk_with(free_line("12:00", "M1", "Birch") + free_line("12:00", "M2", "Dale", "13:00"))

  // The legend has a sample of a gap's pattern.
  expect screen_after(desk, "g").count("//") == 1
  gaps = screen_after(desk, "g{right}")
  expect gaps.count("//") > 1 and gaps.contains("M1 is 15 min away")
  expect gaps.contains("1 of 2 crews free") and gaps.contains("\nNow 100.0%")
  expect screen_after(desk, "c").contains("M2 free")
  expect screen_after(desk, "c{right}").contains("M2 off duty")
}

test "the timeline keeps the shift end that's on show in view" {
  lines = [1, 2, 3, 4].map(n => free_line("12:00", "M{n}", "Ash", "1{n + 2}:00")).join("")
  expect screen_after(desk_with(lines), right.repeat(3))
    .contains("Now 22.9% … → 14:00 M2 off 22.9% → 15:00 M3 off 22.9% → 16:00 M4 off 0.0%")
}

test "times are shown in the local zone" {
  var sitting = Sitting.new(demo_desk(free_line("12:00", "M1", "Ring Road"), :replay))
  sitting.screen.local = zone.parse_posix("EST5EDT,M3.2.0,M11.1.0") else panic("that's New York")
  text = sitting.press().text()
  expect text.starts_with("REPLAY 07:00") and text.contains("\nNow 26.6% → 15:00 M1 off 0.0%")
  expect text.contains("1. M1 to Old Town") and text.contains("there 07:08, leave by 14:51")
  expect sitting.press("hc").text().contains("held until 07:20")
}

type Side = Int where 0 <= it <= 100
type Press = Int where 0 <= it < 12

test "no keys or size of screen make it panic" (presses: [Press; 8], columns: Side, rows: Side) {
  keys = ["m", "g", "c", "p", "h", "+", "-", left, right, up, down, end_key]
  var desk = desk_with(one_out() + free_line("12:00", "M3", "Ash", "13:00") + "oops\n")
  if each(false, true) {
    desk.follow_rota(
      rota_header
        + shift_row("M4", "Ash", "12:05", "14:00")
        + shift_row("M5", "Dale", "08:00", "14:00")
    )
    desk.tick(desk.now)
  }

  _ = screen_after(desk, presses.map(press => keys[press]).join(""), (columns, rows))
}
