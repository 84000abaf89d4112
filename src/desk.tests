import ./samples { busy_line, free_line, moment, valley }

fn desk_with(lines: Str, clock: Str = "12:00") -> Desk {
  var desk = Desk.new(valley(), Limits { target: 8m, silent_after: 30m }, :live, moment(clock))
  desk.follow(copy lines.bytes, moment(clock))
  desk
}

fn two_free() -> Text {
  free_line("12:00", "M1", "Ash") + free_line("12:00", "M2", "Dale")
}

test "a call opens a gap" {
  var desk = desk_with(two_free())
  expect desk.shown.covered == 5200 and desk.shown.gaps == [2]
  desk.follow((two_free() + busy_line("12:01", "M2")).into_bytes(), moment("12:01"))
  expect desk.shown.covered == 1200 and desk.shown.gaps == [3, 2]
  expect desk.shown.nearest(3) == ("M1", 20m)
}

test "a crew's cover moves with it" {
  var desk = desk_with(two_free())
  desk.follow((two_free() + free_line("12:05", "M1", "Birch")).into_bytes(), moment("12:05"))
  expect desk.shown.depths == [1, 1, 1, 1]
}

test "cover is lost to silence and to a shift's end, with no new line" {
  var desk = desk_with(free_line("12:00", "M1", "Ash", "12:10") + free_line("12:00", "M2", "Dale"))
  desk.tick(moment("12:10"))
  expect desk.shown.covered == 4000
  desk.tick(moment("12:31"))
  expect desk.shown.covered == 0 and desk.shown.nearest(0) is none
}

test "nobody counts while the file can't be read" {
  var desk = desk_with(two_free())
  desk.lose_file("it's gone", moment("12:01"))
  expect desk.shown.covered == 0 and desk.outage == "it's gone"
  desk.follow(two_free().into_bytes(), moment("12:02"))
  expect desk.shown.covered == 5200 and desk.outage is none
}
