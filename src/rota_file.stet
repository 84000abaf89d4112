// Reads the rota, which is `crew,base,start,end`. Any mistake refuses all of it, since a row that
// was left out would silently change the forecasts.
import csv
import ./cells
import ./county { County, name_key }
import ./county_files { BadRow }
import ./reader { Problem }
import ./rota { Rota, Shift }

data ShiftRow { crew: Text, base: Text, start: Text, end: Text }

ShiftRow is csv.Csv

fn time_in(cell: Str, column: Str, line: Int) -> Moment {
  cells.parse_time(cell)
    else fail BadRow { line, reason: "{column} should look like 2027-01-08T17:40Z" }
}

fn parse(text: Str, land: County) -> Rota {
  var found = Rota.new()
  county_files.each_row<ShiftRow>(text, none, (row, line) => {
    if name_key(row.crew).is_empty() { fail BadRow { line, reason: "it names no crew" } }
    if row.base.is_empty() { fail BadRow { line, reason: "a shift needs a base" } }
    base = county_files.find_place(land, row.base, line)
    (start, end) = (time_in(row.start, "start", line), time_in(row.end, "end", line))
    if end <= start { fail BadRow { line, reason: "end has to be after start" } }
    if not found.add(Shift { crew: row.crew, base, start, end }) {
      fail BadRow { line, reason: "it overlaps another of {row.crew}'s shifts" }
    }
  })

  found
}

// What the file gave when it was last looked at.
pub type RotaFile {
  // Kept so that a long rota is only parsed again once it has changed.
  seen: Text? = none,
  pub readonly rota: Rota? = none,
  pub readonly mistake: Problem? = none,
}
  claim @mistake is none or @rota is none

// It has no rota and no mistake, as when there's no such option.
pub fn RotaFile.new() -> RotaFile { RotaFile {} }

pub fn RotaFile.unreadable(reason: Str) -> RotaFile {
  RotaFile { mistake: Problem { line: none, reason } }
}

pub fn RotaFile.update(edit self, text: Str, land: County) {
  if @seen is some(known) and known == text { return }
  self = RotaFile { seen: text, rota: parse(text, land) } catch e {
    RotaFile { seen: text, mistake: Problem { line: e.line, reason: e.reason } }
  }
}
