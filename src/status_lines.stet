// Parses one line of the status file, which is `time,crew,status,place,base,shift_end`.
import ./bad_lines
import ./cells { parse_time }
import ./county { County, PlaceId, name_key }
import ./crews { Duty, Report }

const column_count = 6

pub data BadLine { reason: Text }

fn time_in(cell: Str, column: Str) -> Moment {
  parse_time(cell) else fail BadLine { reason: "{column} should look like 2027-01-08T17:40Z" }
}

fn place_in(land: County, cell: Str, column: Str) -> PlaceId {
  if cell.is_empty() { fail BadLine { reason: "a free crew needs a {column}" } }
  land.find(cell) else fail BadLine { reason: "there's no place called {cell}" }
}

// A comment or a header with no line ending runs into the next line, which mustn't be skipped too.
fn skip(text: Str) -> Report? {
  if bad_lines.has_status_line_in(text) {
    fail BadLine { reason: "a status line has run into a comment or header" }
  }

  none
}

// Is none for a blank line, a comment or the header.
pub fn parse(line: [u8], land: County) -> Report? {
  text = line.trim().utf8() else fail BadLine { reason: "it isn't UTF-8" }
  if text.is_empty() or text.starts_with("#") { return skip(text) }

  var row = cells.split(text) else fail BadLine { reason: "it isn't valid CSV" }
  if row.size < column_count { row.grow_to(column_count, "") }
  [time, crew, word, place, base, shift_end] = row
    else fail BadLine { reason: "it has more than {column_count} cells" }
  if time.equals_no_case_ascii("time") and crew.equals_no_case_ascii("crew") { return skip(text) }

  at = time_in(time, "time")
  if name_key(crew).is_empty() { fail BadLine { reason: "it names no crew" } }

  // Even where it isn't needed, anything else in this cell may be another line run into this one.
  if not shift_end.is_empty() { _ = time_in(shift_end, "shift_end") }

  status: crews.Status = match word.lower_ascii() {
    "free" => :free(Duty {
      place: place_in(land, place, "place"),
      base: place_in(land, base, "base"),
      shift_end: time_in(shift_end, "shift_end"),
    })
    "busy" => :busy
    "resting" => :resting
    "off" => :off
    else => fail BadLine { reason: "status has to be free, busy, resting or off" }
  }

  Report { crew, at, status }
}
