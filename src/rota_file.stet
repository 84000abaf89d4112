// Reads the rota, which is `crew,base,start,end`. Any mistake refuses all of it, since a row that
// was left out would silently change the forecasts.
import csv
import ./county { County, name_key }
import ./county_files { BadRow }
import ./rota { Rota, Shift }
import ./status_lines

data ShiftRow { crew: Text, base: Text, start: Text, end: Text }

ShiftRow is csv.Csv

fn time_in(cell: Str, column: Str, line: Int) -> Moment {
  status_lines.parse_time(cell)
    else fail BadRow { line, reason: "{column} should look like 2027-01-08T17:40Z" }
}

pub fn parse(text: Str, land: County) -> Rota {
  var found = Rota.new()
  county_files.each_row<ShiftRow>(text, none, (row, line) => {
    if name_key(row.crew).is_empty() { fail BadRow { line, reason: "it names no crew" } }
    if row.base.is_empty() { fail BadRow { line, reason: "a shift needs a base" } }
    base = county_files.find_place(land, row.base, line)
    (start, end) = (time_in(row.start, "start", line), time_in(row.end, "end", line))
    if end <= start { fail BadRow { line, reason: "end has to be after start" } }
    if not found.add(Shift { crew: row.crew, base, start, end }) {
      fail BadRow { line, reason: "it overlaps another of {row.crew}'s shifts" }
    }
  })

  found
}
