import ./samples { busy_line, free_line, moment, stamp, valley }

test "a free crew has a place, a base and a shift end" {
  line = "2027-01-08T13:00+01:00, M1 ,Free,birch,\"Ash\",2027-01-08T20:00:00Z\r"
  duty = Duty { place: 1, base: 0, shift_end: moment("20:00") }
  expect parse(line, valley()) == Report { crew: "M1", at: moment("12:00"), status: :free(duty) }
}

test "any other crew needs only three cells, and may be outside the county" {
  (cells, status) = each(
    ("busy", crews.Status.busy),
    ("resting,,,", crews.Status.resting),
    ("off,City Hospital,Ash,2027-01-08T20:00Z", crews.Status.off),
  )
  expect parse("2027-01-08T12:00Z,M1,{cells}", valley())?.status == status
}

test "blank lines, comments and the header say nothing" {
  expect parse(each("", " \r", "# day shift", "time,crew,status,place,base,shift_end"), valley())
    is none
}

test "a comment may hold a whole line, or speak of times and crews" {
  comment = each(
    "#{busy_line("12:05", "M1")}",
    "# {free_line("12:05", "M1", "Ash")}",
    "# \"{stamp("12:05")}\",\"M1\",\"busy\"",
    "# since {stamp("12:05")}, M1 has been off",
  )
  expect parse(comment, valley()) is none
}

test "a wrong line is refused" {
  line = each(
    "12:00,M1,busy",
    "2027-01-08T12:00,M1,busy",
    "2027-01-08T12:00Z,,busy",
    "2027-01-08T12:00Z,\u{200b},busy",
    "2027-01-08T12:00Z,M1,bussy",
    "2027-01-08T12:00Z,\"M1,busy",
    "2027-01-08T12:00Z,M1,free",
    "2027-01-08T12:00Z,M1,free,Ash,Ash",
    "2027-01-08T12:00Z,M1,free,Ash,,2027-01-08T20:00Z",
    "2027-01-08T12:00Z,M1,free,Elm,Ash,2027-01-08T20:00Z",
    "2027-01-08T12:00Z,M1,busy,2027-01-08T12:00Z,M2,busy",
    "2027-01-08T12:00Z,M1,busy,,,2027-01-08T12:00Z,M2,busy",
  )
  expect parse(line, valley()) fails BadLine { .. }
}
