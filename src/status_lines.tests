import ./samples { busy_line, free_line, moment, stamp, valley }

test "a free crew has a place, a base and a shift end" {
  line = "2027-01-08T13:00+01:00, M1 ,Free,birch,\"Ash\",2027-01-08T20:00:00Z\r"
  duty = Duty { place: 1, base: 0, shift_end: moment("20:00") }
  expect parse(line, valley()) == Report { crew: "M1", at: moment("12:00"), status: :free(duty) }
}

test "any other crew needs only three cells, and may be outside the county" {
  (cells, status) = each(
    ("busy", crews.Status.busy),
    ("resting,,,", crews.Status.resting),
    ("off,City Hospital,Ash,2027-01-08T20:00Z", crews.Status.off),
  )
  expect parse("2027-01-08T12:00Z,M1,{cells}", valley())?.status == status
}

test "blank lines, comments and the header say nothing" {
  expect parse(each("", " \r", "# day shift", "time,crew,status,place,base,shift_end"), valley())
    is none
}

test "a comment may hold a whole line, or speak of times and crews" {
  comment = each(
    "#{busy_line("12:05", "M1")}",
    "# {free_line("12:05", "M1", "Ash")}",
    "# \"{stamp("12:05")}\",\"M1\",\"busy\"",
    "# since {stamp("12:05")}, M1 has been off",
  )
  expect parse(comment, valley()) is none
}

test "a wrong line is refused" {
  line = each(
    "12:00,M1,busy",
    "2027-01-08T12:00,M1,busy",
    "2027-01-08T12:00Z,,busy",
    "2027-01-08T12:00Z,\u{200b},busy",
    "2027-01-08T12:00Z,M1,bussy",
    "2027-01-08T12:00Z,\"M1,busy",
    "2027-01-08T12:00Z,M1,free",
    "2027-01-08T12:00Z,M1,free,Ash,Ash",
    "2027-01-08T12:00Z,M1,free,Ash,,2027-01-08T20:00Z",
    "2027-01-08T12:00Z,M1,free,Elm,Ash,2027-01-08T20:00Z",
    "2027-01-08T12:00Z,M1,busy,2027-01-08T12:00Z,M2,busy",
    "2027-01-08T12:00Z,M1,busy,,,2027-01-08T12:00Z,M2,busy",
  )
  expect parse(line, valley()) fails BadLine { .. }
}

fn m1_and_m2() -> Roster {
  var known = Roster.new()
  for crew in ["M1", "M2"] {
    known.record(Report { crew, at: moment("12:00"), status: :busy })
  }

  known
}

// The times that `line` gives for the crew M1.
fn times_for_m1(line: Str) -> Set<Moment?> {
  Set.of(
    mentions(line, m1_and_m2())
      .filter(mention => name_key(mention.name) == "m1")
      .map(mention => mention.at())
  )
}

test "a crew in a garbled line has the time just before its name" {
  line = each(
    "{stamp("12:05")},M1,bussy",
    "\"{stamp("12:05")}\",\"M1\",\"bussy\"",
    "{stamp("12:05")};M1;busy",
    "{stamp("12:05")} M1 busy",
    "{stamp("12:05")},M1{stamp("12:09")},M2,busy",
  )
  expect times_for_m1(line).keys() == [moment("12:05")]
  expect times_for_m1(each("M1,busy", "12:05,M1,busy", "{stamp("12:05")},M2,M1")).keys() == [none]
}

test "a line that's cut off anywhere and runs into the next is refused, and names both crews" {
  whole = each(free_line("12:05", "M1", "Ash"), busy_line("12:05", "M1"))
  next = each(free_line("12:06", "M2", "Ash"), busy_line("12:06", "M2")).trim()
  for size in 1..whole.size {
    line = whole.first_bytes(size) + next
    expect parse(line, valley()) fails BadLine { .. }
    expect mentions(line, m1_and_m2()).has(Mention { name: "M2", after: moment("12:06") })
    expect times_for_m1(line).has(moment("12:05")) == whole.first_bytes(size).contains("M1")
  }
}

test "a line is never skipped along with whatever it was added to" (note: Text, cut: u8) {
  start = each(
    "# at the depot {note.replace("\n", " ")}",
    "# bay 2",
    "# night shift\r",
    "# {free_line("12:00", "M2", "Ash").trim()}",
    "time,crew,status,place,base,shift_end",
  )
  next = each(
    busy_line("12:05", "M1"),
    free_line("12:05", "M1", "Ash"),
    "\"20270108T1205Z\",\"M1\",\"Off\"",
  )

  // With only a # before it, a line has been commented out.
  line = start.first_bytes(3 + Int(cut)) + next.trim()
  expect parse(line, valley()) fails BadLine { .. }
  expect not times_for_m1(line).is_empty()
}

test "a commented-out line that's cut off in its time doesn't hide the next line" {
  whole = "# 2027-01-08T{each("12:00:00.000Z", "12:00:00+00:00", "12:00-0100")},M2,off"
  for size in 3..=whole.size {
    expect parse(whole.first_bytes(size) + busy_line("12:05", "M1"), valley()) fails BadLine { .. }
  }
}

test "no bytes make it panic" (line: List<u8>) {
  _ = parse(line, valley()) catch _ { none }
  _ = mentions(line, m1_and_m2())
}
