// The lists beside the map.
import zone { Zone }
import extra/term_ui as ui
import extra/tui { Run, Style }
import ./county { name_key }
import ./crews { CoverCrew, Report, Standing }
import ./desk { Desk }
import ./item { Item }
import ./map { Marks }
import ./pick { Pick }
import ./rota { Shift }
import ./whole_list { Window }
import ./words

pub table Tab | key: Char | title: Str | if_empty: Str {
  moves       | 'm'       | "Moves"    | "No move would cover more residents and get its crew back in time."
  gaps        | 'g'       | "Gaps"     | "Every resident is covered."
  crews       | 'c'       | "Crews"    | "No crew has reported."
  problems    | 'p'       | "Problems" | "Every status line was understood."
}

const warning_style = Style { color: :yellow }

// What the list of crews says of one of them.
type Entry = reported(Report) | missing(Shift) | expected(CoverCrew)

fn Entry.name(self) -> Str {
  match self {
    :reported(report) => report.crew
    :missing(shift) => shift.crew
    :expected(relief) => relief.name
  }
}

// One for each crew, in order of their names. What the rota says takes the place of a report.
fn entries(desk: Desk) -> List<Entry> {
  var found = Map.of(desk.reports, report => (name_key(report.crew), Entry.reported(report)))
  for shift in desk.findings.missing { found[name_key(shift.crew)] = :missing(shift) }
  for unit in desk.shown.team {
    if unit.crew.is_expected() { found[name_key(unit.crew.name)] = :expected(unit.crew) }
  }

  found.values().sorted_by(entry => entry.name())
}

// One tab's list, as the desk has it now. Only Crews has `entries`.
pub type Listing { tab: Tab, desk: read Desk, entries: List<Entry> }

pub fn Listing.new(tab: Tab, desk: Desk) -> Listing {
  Listing { tab, desk, entries: if tab is :crews { entries(desk) } else { [] } }
}

pub fn Listing.size(self) -> Size {
  match @tab {
    :moves => @desk.advice.suggestions.size
    :gaps => @desk.shown.gaps.size
    :crews => @entries.size
    :problems => problem_count(@desk)
  }
}

// What the map points out for the picked item.
pub fn Listing.marks(self, picked: Pick) -> Marks {
  row = picked.row else return Marks {}
  match @tab {
    :moves => match @desk.advice.suggestions.get(row) {
      some(chosen) => Marks {
        focus: chosen.move.post.place,
        coming_from: chosen.crew.duty.place,
        won: chosen.move.won,
        lost: chosen.move.lost,
      }
      none => Marks {}
    }
    :gaps => Marks { focus: @desk.shown.gaps.get(row) }
    :crews => match @entries.get(row) {
      some(:reported(Report { status: :free(duty), .. })) => Marks { focus: duty.place }
      some(:missing(shift)) => Marks { focus: shift.base }
      some(:expected(relief)) => Marks { focus: relief.duty.base }
      else => Marks {}
    }
    :problems => Marks {}
  }
}

// The name of each item's crew, in the lists whose items have one.
pub fn Listing.crews(self) -> List<Text> {
  match @tab {
    :moves => @desk.advice.suggestions.map(advised => advised.crew.name)
    :crews => @entries.map(entry => Text(entry.name()))
    :gaps | :problems => []
  }
}

// Draws the list, whose keys move the pick.
pub fn Listing.show(self, edit picked: Pick, edit moves_in_view: Window, local: Zone) {
  desk = @desk
  count = @size()
  held = if @tab is :moves { desk.holds.names(desk.when().at) } else { List<Text>() }
  if not held.is_empty() { ui.text("Held: {held.join(", ")}", style: warning_style) }
  picked.keep_within(count)
  if count == 0 {
    ui.text(@tab.if_empty)
    if not held.is_empty() { ui.text("Held crews are left out.") }
    ui.spacer()
    return
  }

  match @tab {
    :moves => {
      picked.take_keys(count, page: max(moves_in_view.size, 1))
      whole_list.show(edit moves_in_view, count, picked.row, (row, columns) => {
        move_item(desk, row, local).rows(columns)
      })
    }
    :gaps => picked.show_list(@tab.name, count, row => gap_item(desk, desk.shown.gaps[row]).show())
    :crews =>
      picked.show_list(@tab.name, count, row => crew_item(desk, @entries[row], local).show())
    :problems => picked.show_list(@tab.name, count, row => ui.text(problem(desk, row, local)))
  }
}

fn note(text: Str) -> Run { Run { text, style: Style { dim: true } } }

fn caution(text: Str) -> Run { Run { text, style: warning_style } }

fn move_item(desk: Desk, number: Size, local: Zone) -> Item {
  advised = desk.advice.suggestions[number]
  (from, to) =
    (desk.land.places[advised.crew.duty.place], desk.land.places[advised.move.post.place])
  arrival = words.clock(local, desk.when().at + advised.move.drive_there, desk.now)
  var details: List<Run> = [
    note("{words.minutes(advised.move.drive_there)} from {from.name}"),
    note("there {arrival}, leave by {words.clock(local, advised.leave_by(), desk.now)}"),
  ]

  uncovered = advised.move.lost.sum(area => Int(desk.land.places[area].population))
  if uncovered > 0 {
    details.push(caution("but {uncovered.with_commas()} lose cover"))
  }

  relying = desk.relying_on_relief(number)
  if relying > 0 {
    details.push(caution("{relying.with_commas()} rely on relief"))
  }

  if desk.needs_moves_above(number) { details.push(caution("only after the moves above")) }
  Item {
    title: "{number + 1}. {advised.crew.name} to {to.name}",
    tag: Run { text: "+{advised.move.gain.with_commas()}", style: Style { color: :green } },
    details,
  }
}

fn gap_item(desk: Desk, area: county.PlaceId) -> Item {
  place = desk.land.places[area]
  residents = Int(place.population).with_commas()
  is_covered_now = desk.present.depths[area] > 0
  nearest = match desk.shown.nearest(area) {
    some((name, drive)) => "{name} is {words.minutes(drive)} away"
    none => "no free crew can get there"
  }

  Item {
    title: place.name,
    tag: Run { text: if is_covered_now { "new gap, {residents}" } else { residents } },
    details: [note(nearest)],
  }
}

table standing_color(standing: Standing) -> tui.Color {
  :free                     => :green
  :silent or :unclear       => :yellow
  :busy or :resting or :off => :usual
}

fn crew_item(desk: Desk, entry: Entry, local: Zone) -> Item {
  (tag, news) = match entry {
    :reported(report) => {
      standing = report.standing(desk.when())
      style = Style { color: standing_color(standing) }
      (Run { text: standing.label, style }, last_news(desk, report, standing, local))
    }
    :missing(shift) => (caution("missing"), due(desk, shift, local))
    :expected(relief) =>
      (Run { text: "expected", style: Style { color: :cyan } }, hours(desk, relief, local))
  }

  var details: List<Run> = [note(news)]
  if desk.holds.until(entry.name(), desk.when().at) is some(end) {
    details.push(caution("held until {words.clock(local, end, desk.now)}"))
  }

  Item { title: entry.name(), tag, details }
}

fn last_news(desk: Desk, report: Report, standing: Standing, local: Zone) -> Text {
  match report.status {
    :free(duty) if standing is :free => {
      "until {words.clock(local, duty.shift_end, desk.now)} at {desk.land.places[duty.place].name}"
    }
    :free(duty) if standing is :off => "shift end {words.clock(local, duty.shift_end, desk.now)}"
    :unclear | :tied => "see Problems"
    else => "last heard {words.clock(local, report.at, desk.now)}"
  }
}

fn hours(desk: Desk, relief: CoverCrew, local: Zone) -> Text {
  start = relief.expected_from else panic("it's listed as expected")
  (from, to) =
    (words.clock(local, start, desk.now), words.clock(local, relief.duty.shift_end, desk.now))
  "{from} to {to} at {desk.land.places[relief.duty.base].name}"
}

fn due(desk: Desk, shift: Shift, local: Zone) -> Text {
  "due at {desk.land.places[shift.base].name} at {words.clock(local, shift.start, desk.now)}"
}

pub fn problem_count(desk: Desk) -> Size { rota_problem_count(desk) + desk.lines.problem_count() }

fn rota_problem_count(desk: Desk) -> Size {
  Int(desk.rota_file.mistake is not none) + desk.findings.missing.size + desk.findings.unlisted.size
}

// The rota's come first, since there may be thousands of bad lines.
fn problem(desk: Desk, number: Size, local: Zone) -> Text {
  if number < rota_problem_count(desk) { return rota_problem(desk, number, local) }
  found = desk.lines.problem(number - rota_problem_count(desk))
  if found.line is some(line) { "Line {line}: {found.reason}" } else { found.reason }
}

// A rota with a mistake has no other problems, since it isn't used.
fn rota_problem(desk: Desk, number: Size, local: Zone) -> Text {
  if desk.rota_file.mistake is some(found) {
    line = found.line else return "The rota can't be read: {found.reason}"
    return "Rota line {line}: {found.reason}"
  }

  if desk.findings.missing.get(number) is some(shift) {
    return "{shift.crew} is missing: it was {due(desk, shift, local)}"
  }

  name = desk.findings.unlisted[number - desk.findings.missing.size]
  "{name} has no row in the rota, so it may be misspelled"
}
