// One line of the status file, which is `time,crew,status,place,base,shift_end`.
import csv
import zone
import ./county { County, PlaceId, name_key }
import ./crews { Duty, Report, Roster }

const column_count = 6
const separators = ascii_set(",;\t\"")
const status_words: List<Text> = ["free", "busy", "resting", "off"]

pub data BadLine { reason: Text }

// An offset is required, since a local time happens twice on the night that the clocks go back.
pub fn parse_time(text: Str) -> Moment? { (try zone.parse_iso8601(text)).moment() }

// A part of a garbled line, which may be a crew's name, and the last time before it. That may not
// be the crew's if other words come between them.
pub data Mention { name: Text, after: Moment?, is_next_to_time: Bool = true }

// The time just before the name.
pub fn Mention.at(self) -> Moment? {
  if @is_next_to_time { @after } else { none }
}

// What a garbled line may be about: each of its cells and words, and each `known` crew that's in
// it.
pub fn mentions(line: [u8], known: Roster) -> List<Mention> {
  var found = cells_and_words(readable(line))
  for stretch in stretches(line) {
    for key, _ in known.newest { found.append(stretch.mentions(key)) }
  }

  found
}

// Zero bytes are dropped, since UTF-16 has one beside each letter.
fn readable(line: [u8]) -> Text { line.utf8_lossy().replace("\x00", "") }

fn cells_and_words(text: Str) -> List<Mention> {
  strict = cells_of(text) catch _ { List<Text>() }
  loose = with_dates_apart(text).split_in(separators).map(cell => Text(cell.trim()))
  var found = List<Mention>()
  for cells in [strict, loose, text.words().map(word => Text(word))] {
    var after: Moment? = none, is_next_to_time = false
    for cell in cells {
      if cell.is_empty() { continue }
      found.push(Mention { name: cell, after, is_next_to_time })
      time = parse_time(cell)
      (after, is_next_to_time) = (time else after, time is not none)
    }
  }

  found
}

// A line that was cut off runs into the next, whose date would hide the name that it ended with.
fn with_dates_apart(text: Str) -> Text {
  var parted = List<u8>()
  for at, byte in text.bytes {
    if starts_with_date(text.bytes[at..]) { parted.push(',') }
    parted.push(byte)
  }

  parted.utf8_lossy()
}

fn starts_with_date(bytes: [u8]) -> Bool {
  [a, b, c, d, '-', e, f, '-', ..] = bytes else return false
  [a, b, c, d, e, f].all(byte => byte.is_digit())
}

// The text between one time in a line and the next, as a name's key, and the first of those times.
pub data Stretch { at: Moment?, key: Text }

pub fn stretches(line: [u8]) -> List<Stretch> {
  text = readable(line)
  var found = List<Stretch>(), at: Moment? = none, start = 0, end = 0
  while end < text.size {
    if leading_time(text.bytes[end..]) is some((time, size)) {
      found.push(Stretch { at, key: name_key(text[start..end]) })
      end += size
      (at, start) = (time, end)
    } else {
      end += 1
    }
  }

  found + [Stretch { at, key: name_key(text[start..]) }]
}

const time_characters = ascii_set("0123456789TWZtz:+-. ")
const longest_time = "2027-01-08T17:40:00.123456789 +01:00".size

// The time that `bytes` start with, and how many of them it takes up.
fn leading_time(bytes: [u8]) -> (Moment, Size)? {
  [a, b, c, d, ..] = bytes else return none
  if not [a, b, c, d].all(byte => byte.is_digit()) { return none }
  for size in reverse 0..=bytes.first_items(longest_time).skip(0, time_characters) {
    if parse_time(try bytes[..size].utf8()) is some(time) { return (time, size) }
  }

  none
}

// Each place where it has the name with this key, whatever stands beside it.
pub fn Stretch.mentions(self, name: Str) -> List<Mention> {
  text = @key.bytes
  var found = List<Mention>(), from = 0
  while not name.is_empty() and text[from..].find_bytes(name) is some(offset) {
    start = from + offset
    if not is_part_of_more(text[..start], name, text[start + name.size..]) {
      is_first = not text[..start].any(byte => byte.is_letter() or byte.is_digit())
      found.push(Mention { name, after: @at, is_next_to_time: is_first })
    }

    from = start + 1
  }

  found
}

// Whether `name` is only part of a longer number or word, as M1 is of M12, and B of Birch. One
// with a digit in it stands out from any letters, and so does one that runs into a status.
fn is_part_of_more(before: [u8], name: [u8], after: [u8]) -> Bool {
  is_word = not name.any(byte => byte.is_digit())
  is_before_status = status_words.any(word => after.starts_with(word))
  are_joined(before.last(), name.first(), is_word)
    or (are_joined(name.last(), after.first(), is_word) and not is_before_status)
}

fn are_joined(left: u8?, right: u8?, is_word: Bool) -> Bool {
  (some(a), some(b)) = (left, right) else return false
  if is_word { a.is_letter() and b.is_letter() } else { a.is_digit() and b.is_digit() }
}

fn cells_of(line: Str) -> List<Text> {
  rows = csv.rows(line, ',') catch _ { fail BadLine { reason: "it isn't valid CSV" } }
  rows.flat_map(row => row.map(cell => Text(cell.trim())))
}

fn time_in(cell: Str, column: Str) -> Moment {
  parse_time(cell) else fail BadLine { reason: "{column} should look like 2027-01-08T17:40Z" }
}

fn place_in(land: County, cell: Str, column: Str) -> PlaceId {
  if cell.is_empty() { fail BadLine { reason: "a free crew needs a {column}" } }
  land.find(cell) else fail BadLine { reason: "there's no place called {cell}" }
}

// A comment or a header with no line ending runs into the next line, which mustn't be skipped too.
fn skip(text: Str) -> Report? {
  parts = stretches(text)
  is_commented_out =
    parts[0].key.trim_chars(separators).trim() == "#" and not has_times_run_together(text)
  for number, part in parts {
    if number == 0 or (number == 1 and is_commented_out) { continue }
    if part.key.split_in(separators).any(cell => is_status(cell.trim())) {
      fail BadLine { reason: "a status line has run into a comment or header" }
    }
  }

  none
}

// Whether the first time in `text` is really one that was cut off, and the start of the next line's
// date. In `12:00:00.2027-01-08`, the year and the month pass for a fraction and an offset.
fn has_times_run_together(text: Str) -> Bool {
  start = text.bytes.find_where(byte => byte.is_digit()) else return false
  (_, size) = leading_time(text.bytes[start..]) else return false
  for at in start + 1..start + size {
    if starts_with_date(text.bytes[at..]) { return true }
  }

  false
}

fn is_status(cell: Str) -> Bool { status_words.any(word => word == cell) }

// Is none for a blank line, a comment or the header.
pub fn parse(line: [u8], land: County) -> Report? {
  text = line.trim().utf8() else fail BadLine { reason: "it isn't UTF-8" }
  if text.is_empty() or text.starts_with("#") { return skip(text) }

  var cells = cells_of(text)
  if cells.size < column_count { cells.grow_to(column_count, "") }
  [time, crew, word, place, base, shift_end] = cells
    else fail BadLine { reason: "it has more than {column_count} cells" }
  if time.equals_no_case_ascii("time") and crew.equals_no_case_ascii("crew") { return skip(text) }

  at = time_in(time, "time")
  if name_key(crew).is_empty() { fail BadLine { reason: "it names no crew" } }

  // Even where it isn't needed, anything else in this cell may be another line run into this one.
  if not shift_end.is_empty() { _ = time_in(shift_end, "shift_end") }

  status: crews.Status = match word.lower_ascii() {
    "free" => :free(Duty {
      place: place_in(land, place, "place"),
      base: place_in(land, base, "base"),
      shift_end: time_in(shift_end, "shift_end"),
    })
    "busy" => :busy
    "resting" => :resting
    "off" => :off
    else => fail BadLine { reason: "status has to be free, busy, resting or off" }
  }

  Report { crew, at, status }
}
