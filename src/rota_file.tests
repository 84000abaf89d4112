import ./samples { moment, rota_header, shift_row, stamp, valley }

fn shifts_in(rows: Str) -> List<Shift> { parse(rota_header + rows, valley()).shifts }

test "names and times are read as in the status file" {
  expect shifts_in(" M1 , dALE ,2027-01-08T14:00+01:00, 2027-01-08T21:00:00Z\r\n")
    == [Shift { crew: "M1", base: 3, start: moment("13:00"), end: moment("21:00") }]
}

test "columns are found by name, and others are ignored" {
  text = "\u{feff}End,agreed,Start,Base,Crew\n{stamp("21:00")},yes,{stamp("13:00")},Dale,M1"
  expect parse(text, valley()).shifts == shifts_in(shift_row("M1", "Dale", "13:00", "21:00"))
}

test "a rota needs its header, but no shifts" {
  expect shifts_in("").is_empty()
  text = each("", "crew,base,start\n", shift_row("M1", "Ash", "13:00", "21:00"))
  expect parse(text, valley()) fails BadRow { line: 1, .. }
}

test "a wrong shift is refused with its line" {
  row = each(
    shift_row("", "Ash", "13:00", "21:00"),
    shift_row("\u{200b}", "Ash", "13:00", "21:00"),
    shift_row("M2", "", "13:00", "21:00"),
    shift_row("M2", "Nowhere", "13:00", "21:00"),
    shift_row("M2", "Ash", "14:00", "14:00"),
    shift_row("M2", "Ash", "21:00", "13:00"),
    shift_row("m\u{200b}1", "Dale", "20:59", "23:00"),
    "M2,Ash,2027-01-08T13:00,{stamp("21:00")}\n",
    "M2,Ash,{stamp("13:00")},\n",
    "M2,Ash,{stamp("13:00")}\n",
    "M2,Ash,{stamp("13:00")},{stamp("21:00")},M3\n",
    "\"M2\n",
  )
  expect shifts_in(shift_row("M1", "Ash", "13:00", "21:00") + row) fails BadRow { line: 3, .. }
}

type Hour = Int where 0 <= it < 12
type Length = Int where 1 <= it <= 4

test "the first row that has a crew on twice in some hour is refused, and no other" (
  drawn: [(Bool, Hour, Length); 4],
) {
  var rows = "", worked = Set<(Bool, Int)>()
  for index, (is_first, hour, length) in drawn {
    start = moment("12:00") + 1h * hour
    rows.add("{if is_first { "M1" } else { "M2" }},Ash,{start},{start + 1h * length}\n")
    for taken in hour..hour + length {
      if worked.add((is_first, taken)) { continue }
      expect (shifts_in(rows).size catch e { -e.line }) == -(index + 2)
      return
    }
  }

  expect shifts_in(rows).size == 4
}

test "no text makes the reader panic" (text: Text) {
  _ = shifts_in(text) catch _ {}
}
