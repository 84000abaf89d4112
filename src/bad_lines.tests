import ./samples { busy_line, free_line, moment, stamp, valley }
import ./status_lines { BadLine, parse }

fn m1_and_m2() -> Map<Text, Bool> { Map.of_pairs([("m1", true), ("m2", true)]) }

// The times that `line` gives for the crew M1.
fn times_for_m1(line: Str) -> Set<Moment?> {
  Set.of(
    mentions(line, m1_and_m2())
      .filter(mention => name_key(mention.name) == "m1")
      .map(mention => mention.at())
  )
}

test "a crew in a garbled line has the time just before its name" {
  line = each(
    "{stamp("12:05")},M1,bussy",
    "\"{stamp("12:05")}\",\"M1\",\"bussy\"",
    "{stamp("12:05")};M1;busy",
    "{stamp("12:05")} M1 busy",
    "{stamp("12:05")},M1{stamp("12:09")},M2,busy",
  )
  expect times_for_m1(line).keys() == [moment("12:05")]
  expect times_for_m1(each("M1,busy", "12:05,M1,busy", "{stamp("12:05")},M2,M1")).keys() == [none]
}

test "each way of searching finds names that the other misses" {
  (rest, name, is_cell_or_word) = each(
    (`,"O""Neil",bussy`, `O"Neil`, true),
    (",M12027-01-08T", "M1", true),
    (",Medic 1 busy", "Medic 1", false),
    (",M1busy", "M1", false),
  )
  line = "{stamp("12:05")}{rest}"
  expect cells_and_words(line).any(mention => mention.name == name) == is_cell_or_word
  expect stretches(line).all(stretch => stretch.mentions(name_key(name)).is_empty())
    == is_cell_or_word
}

test "a line that's cut off anywhere and runs into the next is refused, and names both crews" {
  whole = each(free_line("12:05", "M1", "Ash"), busy_line("12:05", "M1"))
  next = each(free_line("12:06", "M2", "Ash"), busy_line("12:06", "M2")).trim()
  for size in 1..whole.size {
    line = whole.first_bytes(size) + next
    expect parse(line, valley()) fails BadLine { .. }
    expect mentions(line, m1_and_m2()).has(Mention { name: "M2", after: moment("12:06") })
    expect times_for_m1(line).has(moment("12:05")) == whole.first_bytes(size).contains("M1")
  }
}

test "a line is never skipped along with whatever it was added to" (note: Text, cut: u8) {
  start = each(
    "# at the depot {note.replace("\n", " ")}",
    "# bay 2",
    "# night shift\r",
    "# {free_line("12:00", "M2", "Ash").trim()}",
    "time,crew,status,place,base,shift_end",
  )
  next = each(
    busy_line("12:05", "M1"),
    free_line("12:05", "M1", "Ash"),
    "\"20270108T1205Z\",\"M1\",\"Off\"",
  )

  // With only a # before it, a line has been commented out.
  line = start.first_bytes(3 + Int(cut)) + next.trim()
  expect parse(line, valley()) fails BadLine { .. }
  expect not times_for_m1(line).is_empty()
}

test "a commented-out line that's cut off in its time doesn't hide the next line" {
  whole = "# 2027-01-08T{each("12:00:00.000Z", "12:00:00+00:00", "12:00-0100")},M2,off"
  for size in 3..=whole.size {
    expect parse(whole.first_bytes(size) + busy_line("12:05", "M1"), valley()) fails BadLine { .. }
  }
}

test "no bytes make it panic" (line: List<u8>) {
  _ = parse(line, valley()) catch _ { none }
  _ = mentions(line, m1_and_m2())
}
