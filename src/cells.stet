// The cells of a line in the status file, and the times in them, which the rota writes the same
// way.
import csv
import zone

// Is none if the line isn't valid CSV.
pub fn split(line: Str) -> List<Text>? {
  rows = csv.rows(line, ',') catch _ { return none }
  rows.flat_map(row => row.map(cell => Text(cell.trim())))
}

// An offset is required, since a local time happens twice on the night that the clocks go back.
pub fn parse_time(text: Str) -> Moment? { (try zone.parse_iso8601(text)).moment() }
