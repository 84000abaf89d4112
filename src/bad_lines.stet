// Searches a status line that can't be parsed for crews' names, and for the times before them. It
// does so in two ways, since each finds names that the other misses.
// - `cells_and_words` splits the line up as it was meant to be. That finds a name that's in CSV's
//   quotes, like `"O""Neil"`, or has run into the digits of a broken date, like `M12027-01-08T`.
// - `stretches` only splits it at its times, and what's between them is searched for a given name.
//   That finds one that isn't a cell or a word of its own, as in `Medic 1 busy` or `M1busy`.
import ./cells { parse_time }
import ./county { name_key }

const separators = ascii_set(",;\t\"")
const status_words: List<Text> = ["free", "busy", "resting", "off"]

// A part of a garbled line, which may be a crew's name, and the last time before it. That may not
// be the crew's if other words come between them.
pub data Mention { name: Text, after: Moment?, is_next_to_time: Bool = true }

// The time just before the name.
pub fn Mention.at(self) -> Moment? {
  if @is_next_to_time { @after } else { none }
}

// What a garbled line may be about: each of its cells and words, and each of the `crews` that's in
// it. Those are by the keys of their names.
pub fn mentions<T>(line: [u8], crews: Map<Text, T>) -> List<Mention> {
  var found = cells_and_words(readable(line))
  for stretch in stretches(line) {
    for key, _ in crews { found.append(stretch.mentions(key)) }
  }

  found
}

// Zero bytes are dropped, since UTF-16 has one beside each letter.
fn readable(line: [u8]) -> Text { line.utf8_lossy().replace("\x00", "") }

fn cells_and_words(text: Str) -> List<Mention> {
  strict = cells.split(text) else []
  loose = with_dates_apart(text).split_in(separators).map(cell => Text(cell.trim()))
  var found = List<Mention>()
  for parts in [strict, loose, text.words().map(word => Text(word))] {
    var after: Moment? = none, is_next_to_time = false
    for cell in parts {
      if cell.is_empty() { continue }
      found.push(Mention { name: cell, after, is_next_to_time })
      time = parse_time(cell)
      (after, is_next_to_time) = (time else after, time is not none)
    }
  }

  found
}

// A line that was cut off runs into the next, whose date would hide the name that it ended with.
fn with_dates_apart(text: Str) -> Text {
  var parted = List<u8>()
  for at, byte in text.bytes {
    if starts_with_date(text.bytes[at..]) { parted.push(',') }
    parted.push(byte)
  }

  parted.utf8_lossy()
}

fn starts_with_date(bytes: [u8]) -> Bool {
  [a, b, c, d, '-', e, f, '-', ..] = bytes else return false
  [a, b, c, d, e, f].all(byte => byte.is_digit())
}

// The text between one time in a line and the next, as a name's key, and the first of those times.
pub data Stretch { at: Moment?, key: Text }

pub fn stretches(line: [u8]) -> List<Stretch> {
  text = readable(line)
  var found = List<Stretch>(), at: Moment? = none, start = 0, end = 0
  while end < text.size {
    if leading_time(text.bytes[end..]) is some((time, size)) {
      found.push(Stretch { at, key: name_key(text[start..end]) })
      end += size
      (at, start) = (time, end)
    } else {
      end += 1
    }
  }

  found + [Stretch { at, key: name_key(text[start..]) }]
}

const time_characters = ascii_set("0123456789TWZtz:+-. ")
const longest_time = "2027-01-08T17:40:00.123456789 +01:00".size

// The time that `bytes` start with, and how many of them it takes up.
fn leading_time(bytes: [u8]) -> (Moment, Size)? {
  [a, b, c, d, ..] = bytes else return none
  if not [a, b, c, d].all(byte => byte.is_digit()) { return none }
  for size in reverse 0..=bytes.first_items(longest_time).skip(0, time_characters) {
    if parse_time(try bytes[..size].utf8()) is some(time) { return (time, size) }
  }

  none
}

// Each place where it has the name with this key, whatever stands beside it.
pub fn Stretch.mentions(self, name: Str) -> List<Mention> {
  text = @key.bytes
  var found = List<Mention>(), from = 0
  while not name.is_empty() and text[from..].find_bytes(name) is some(offset) {
    start = from + offset
    if not is_part_of_more(text[..start], name, text[start + name.size..]) {
      is_first = not text[..start].any(byte => byte.is_letter() or byte.is_digit())
      found.push(Mention { name, after: @at, is_next_to_time: is_first })
    }

    from = start + 1
  }

  found
}

// Whether `name` is only part of a longer number or word, as M1 is of M12, and B of Birch. One
// with a digit in it stands out from any letters, and so does one that runs into a status.
fn is_part_of_more(before: [u8], name: [u8], after: [u8]) -> Bool {
  is_word = not name.any(byte => byte.is_digit())
  is_before_status = status_words.any(word => after.starts_with(word))
  are_joined(before.last(), name.first(), is_word)
    or (are_joined(name.last(), after.first(), is_word) and not is_before_status)
}

fn are_joined(left: u8?, right: u8?, is_word: Bool) -> Bool {
  (some(a), some(b)) = (left, right) else return false
  if is_word { a.is_letter() and b.is_letter() } else { a.is_digit() and b.is_digit() }
}

// Whether a comment or a header has a time and then a status cell in it. A line that has only a `#`
// before it has been commented out, and doesn't count.
pub fn has_status_line_in(comment: Str) -> Bool {
  parts = stretches(comment)
  is_commented_out =
    parts[0].key.trim_chars(separators).trim() == "#" and not has_times_run_together(comment)
  for number, part in parts {
    if number == 0 or (number == 1 and is_commented_out) { continue }
    if part.key.split_in(separators).any(cell => is_status(cell.trim())) { return true }
  }

  false
}

fn is_status(cell: Str) -> Bool { status_words.any(word => word == cell) }

// Whether the first time in `text` is really one that was cut off, and the start of the next line's
// date. In `12:00:00.2027-01-08`, the year and the month pass for a fraction and an offset.
fn has_times_run_together(text: Str) -> Bool {
  start = text.bytes.find_where(byte => byte.is_digit()) else return false
  (_, size) = leading_time(text.bytes[start..]) else return false
  for at in start + 1..start + size {
    if starts_with_date(text.bytes[at..]) { return true }
  }

  false
}
