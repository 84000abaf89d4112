// One line of the status file, which is `time,crew,status,place,base,shift_end`.
import csv
import zone
import ./county { County, PlaceId }
import ./crews { Duty, Report }

const column_count = 6
const separators = ascii_set(",;\t\"")

pub data BadLine { reason: Text }

// An offset is required, since a local time happens twice on the night that the clocks go back.
pub fn parse_time(text: Str) -> Moment? { (try zone.parse_iso8601(text)).moment() }

// A cell of a garbled line, which may be a crew's name, and the time just before it.
pub data Mention { name: Text, at: Moment? }

// Splits a line in each way that it may have been meant, to find what a garbled one is about.
pub fn mentions(line: [u8]) -> List<Mention> {
  text = line.utf8_lossy()
  strict = cells_of(text) catch _ { List<Text>() }
  loose = with_dates_apart(text).split_in(separators).map(cell => Text(cell.trim()))
  var found = List<Mention>()
  for cells in [strict, loose, text.words().map(word => Text(word))] {
    var at: Moment? = none
    for cell in cells {
      if cell.is_empty() { continue }
      found.push(Mention { name: cell, at })
      at = parse_time(cell)
    }
  }

  found
}

// A line that was cut off runs into the next, whose date would hide the name that it ended with.
fn with_dates_apart(text: Str) -> Text {
  var parted = List<u8>()
  for at, byte in text.bytes {
    if starts_with_date(text.bytes[at..]) { parted.push(',') }
    parted.push(byte)
  }

  parted.utf8_lossy()
}

fn starts_with_date(bytes: [u8]) -> Bool {
  [a, b, c, d, '-', e, f, '-', ..] = bytes else return false
  [a, b, c, d, e, f].all(byte => byte.is_digit())
}

fn cells_of(line: Str) -> List<Text> {
  rows = csv.rows(line, ',') catch _ { fail BadLine { reason: "it isn't valid CSV" } }
  rows.flat_map(row => row.map(cell => Text(cell.trim())))
}

fn time_in(cell: Str, column: Str) -> Moment {
  parse_time(cell) else fail BadLine { reason: "{column} should look like 2027-01-08T17:40Z" }
}

fn place_in(land: County, cell: Str, column: Str) -> PlaceId {
  if cell.is_empty() { fail BadLine { reason: "a free crew needs a {column}" } }
  land.find(cell) else fail BadLine { reason: "there's no place called {cell}" }
}

// Is none for a blank line, a comment or the header.
pub fn parse(line: [u8], land: County) -> Report? {
  text = line.trim().utf8() else fail BadLine { reason: "it isn't UTF-8" }
  if text.is_empty() or text.starts_with("#") { return none }

  var cells = cells_of(text)
  if cells.size < column_count { cells.grow_to(column_count, "") }
  [time, crew, word, place, base, shift_end] = cells
    else fail BadLine { reason: "it has more than {column_count} cells" }
  if time.equals_no_case_ascii("time") and crew.equals_no_case_ascii("crew") { return none }

  at = time_in(time, "time")
  if crew.is_empty() { fail BadLine { reason: "it names no crew" } }

  // Even where it isn't needed, anything else in this cell may be another line run into this one.
  if not shift_end.is_empty() { _ = time_in(shift_end, "shift_end") }

  status: crews.Status = match word.lower_ascii() {
    "free" => :free(Duty {
      place: place_in(land, place, "place"),
      base: place_in(land, base, "base"),
      shift_end: time_in(shift_end, "shift_end"),
    })
    "busy" => :busy
    "resting" => :resting
    "off" => :off
    else => fail BadLine { reason: "status has to be free, busy, resting or off" }
  }

  Report { crew, at, status }
}
