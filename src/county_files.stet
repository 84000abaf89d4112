// Reads a county from its two CSV files. Any mistake refuses the whole county, since a missing road
// or place would silently change the cover.
import csv
import ./county { County, Place, PlaceId, Road }

pub data BadRow { line: Int, reason: Text }

data PlaceRow { name: Text, x: F64, y: F64, population: u32, standby: Text? }
data RoadRow { from: Text, to: Text, minutes: F64, one_way: Text? }

PlaceRow is csv.Csv
RoadRow is csv.Csv

// Far beyond any map, and small enough that a distance can be squared.
const max_coordinate = 1e12

const word_breaks = ascii_set(" \t-_")

// The header needs a column for each of T's fields, except an `optional` one that says yes or no.
pub fn each_row<T: csv.Csv + Owned>(text: Str, optional: Str?, use: fn(T, Int) fails BadRow) {
  allow_missing: List<Str> = if optional is some(name) { [name] } else { [] }
  options = csv.RecordOptions { allow_missing, trim_cells: true }
  {
    columns = csv.column_names<T>()
    var reader = csv.named_reader(text, ',')
    reader.rename_columns(
      name => columns.first_where(column => is_written_as(column, name)) else Text(name)
    )
    for column in columns {
      if column != optional and not reader.names.has(column) {
        fail BadRow { line: 1, reason: "the header has no {column} column" }
      }
    }

    while reader.next() {
      if optional is some(name) and not reader.names.has(name) {
        refuse_stray_marks(reader, columns, name)
      }

      use(reader.decode<T>(options), reader.line)
    }
  } catch e {
    match e {
      csv.ParseError(bad) => fail BadRow {
        line: bad.line,
        reason: "not valid CSV ({bad.kind.name})",
      }
      csv.RecordError(bad) => fail BadRow { line: bad.line, reason: "{bad.column}: {bad.message}" }
      BadRow(bad) => fail bad
    }
  }
}

// Case, spaces, hyphens and underscores don't matter in a header.
fn is_written_as(column: Str, name: Str) -> Bool {
  name.split_in(word_breaks).list().join("").equals_no_case_ascii(column.replace("_", ""))
}

// Other columns are ignored, but one that says yes or no may be the `missing` one, misspelled.
fn refuse_stray_marks(reader: csv.Reader, columns: [Text], missing: Str) {
  for at, name in reader.names {
    if not columns.has(name) and reader.row[at].trim().lower_ascii() is "yes" | "no" {
      fail BadRow {
        line: reader.line,
        reason: "column {at + 1} says yes or no, so call it {missing}, or add one that's called that",
      }
    }
  }
}

fn is_yes(cell: Text?, column: Str, line: Int) -> Bool {
  word = cell else return false
  match word.lower_ascii() {
    "yes" => true
    "no" | "" => false
    else => fail BadRow { line, reason: "{column} has to be yes, no or blank" }
  }
}

// If no place is marked as a standby post, every place is one.
pub fn read_places(text: Str) -> List<Place> {
  var places = List<Place>(), names = Set<Text>(), is_any_marked = false
  each_row<PlaceRow>(text, "standby", (row, line) => {
    if row.name.is_empty() { fail BadRow { line, reason: "a place needs a name" } }
    if not names.add(county.name_key(row.name)) {
      fail BadRow { line, reason: "{row.name} is listed twice" }
    }

    if not (row.x.abs() <= max_coordinate and row.y.abs() <= max_coordinate) {
      fail BadRow { line, reason: "x or y is out of range" }
    }

    if row.standby is some(word) and not word.is_empty() { is_any_marked = true }
    is_post = is_yes(row.standby, "standby", line)
    places.push(Place { name: row.name, x: row.x, y: row.y, population: row.population, is_post })
  })

  if places.all(place => place.population == 0) {
    fail BadRow { line: 1, reason: "no place has any residents" }
  }

  if not is_any_marked {
    for edit place in places { place.is_post = true }
  }

  places
}

pub fn find_place(land: County, name: Str, line: Int) -> PlaceId {
  land.find(name) else fail BadRow { line, reason: "there's no place called {name}" }
}

// The least and the most minutes of the rows so far, by their places and whether they're one way.
type Listed { minutes: Map<(PlaceId, PlaceId, Bool), (F64, F64)> = Map() }

fn Listed.add(edit self, from: PlaceId, to: PlaceId, is_one_way: Bool, minutes: F64) {
  edit range = @minutes.get_or_insert((from, to, is_one_way), (minutes, minutes))
  range = (min(range.0, minutes), max(range.1, minutes))
}

fn Listed.has_other_than(self, from: PlaceId, to: PlaceId, is_one_way: Bool, minutes: F64) -> Bool {
  @minutes.get((from, to, is_one_way)) is some(range) and range != (minutes, minutes)
}

// A row each way may be one road or two, which only makes no difference if their minutes agree.
fn Listed.clashes(self, from: PlaceId, to: PlaceId, is_one_way: Bool, minutes: F64) -> Bool {
  from != to
    and (@has_other_than(to, from, false, minutes)
      or (not is_one_way and @has_other_than(to, from, true, minutes)))
}

// Joins `places` by the roads in `text`.
pub fn read_roads(text: Str, places: [Place]) -> County {
  roadless = County.new(copy places, [])
  var roads = List<Road>(), listed = Listed {}
  each_row<RoadRow>(text, "one_way", (row, line) => {
    from = find_place(roadless, row.from, line)
    to = find_place(roadless, row.to, line)
    milliseconds = road_time(row.minutes)
      else fail BadRow { line, reason: "minutes has to be from 0 to 71,582" }
    is_one_way = is_yes(row.one_way, "one_way", line)
    if listed.clashes(from, to, is_one_way, row.minutes) {
      both = "{places[from].name} and {places[to].name}"
      fail BadRow {
        line,
        reason: "{both} have a row each way with different minutes, so mark both rows one way",
      }
    }

    listed.add(from, to, is_one_way, row.minutes)
    roads.push(Road { from, to, milliseconds })
    if not is_one_way { roads.push(Road { from: to, to: from, milliseconds }) }
  })

  County.new(copy places, roads)
}

fn road_time(minutes: F64) -> u32? {
  if minutes < 0.0 { return none }
  u32.of(try (minutes * 60_000.0).round().to_int())
}
