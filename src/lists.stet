// The lists beside the map.
import zone { Zone }
import extra/term_ui as ui
import extra/tui { Style }
import ./county
import ./crews { Report, Standing }
import ./desk { Desk }
import ./map { Marks }
import ./words

pub table Tab | key: Char | title: Str | if_empty: Str {
  moves       | 'm'       | "Moves"    | "No move would cover more residents and get its crew back in time."
  gaps        | 'g'       | "Gaps"     | "Every resident is covered."
  crews       | 'c'       | "Crews"    | "No crew has reported."
  problems    | 'p'       | "Problems" | "Every status line was understood."
}

const faint = Style { dim: true }
const caution = Style { color: :yellow }

pub fn Tab.size(self, desk: Desk) -> Size {
  match self {
    :moves => desk.advice.suggestions.size
    :gaps => desk.shown.gaps.size
    :crews => desk.reports.size
    :problems => rota_problem_count(desk) + desk.lines.problem_count()
  }
}

pub fn Tab.marks(self, selected: Size, desk: Desk) -> Marks {
  match self {
    :moves => match desk.advice.suggestions.get(selected) {
      some(chosen) => Marks {
        focus: chosen.move.post.place,
        coming_from: chosen.crew.duty.place,
        won: chosen.move.won,
        lost: chosen.move.lost,
      }
      none => Marks {}
    }
    :gaps => Marks { focus: desk.shown.gaps.get(selected) }
    :crews => match desk.reports.get(selected)?.status {
      some(:free(duty)) => Marks { focus: duty.place }
      else => Marks {}
    }
    :problems => Marks {}
  }
}

// Draws the tab's list, and returns the item that's now selected.
pub fn show(tab: Tab, selected: Size, desk: Desk, local: Zone) -> Size {
  if tab.size(desk) == 0 {
    ui.text(tab.if_empty)
    ui.spacer()
    return 0
  }

  ui.list(tab.name, tab.size(desk), selected, item => match tab {
    :moves => suggestion(desk, item, local)
    :gaps => gap(desk, desk.shown.gaps[item])
    :crews => crew(desk, desk.reports[item], local)
    :problems => ui.text(problem(desk, item))
  })
}

fn heading(left: Str, right: Str, right_style: Style = Style {}) {
  ui.row(gap: 1, () => {
    ui.text(left, style: Style { bold: true }, width: :fill)
    ui.label(right, style: right_style, width: :fixed(tui.display_width(right)))
  })
}

// It wraps, since a time or a name that's cut short would be of no use.
fn detail(text: Str, style: Style = faint) {
  ui.row(() => {
    ui.label("", width: :fixed(2))
    ui.text(text, style, width: :fill)
  })
}

fn suggestion(desk: Desk, number: Size, local: Zone) {
  advised = desk.advice.suggestions[number]
  (from, to) =
    (desk.land.places[advised.crew.duty.place], desk.land.places[advised.move.post.place])
  heading(
    "{number + 1}. {advised.crew.name} to {to.name}",
    "+{advised.move.gain.with_commas()}",
    Style { color: :green },
  )
  detail("{words.minutes(advised.move.drive_there)} from {from.name}")

  arrival = words.clock(local, desk.when().at + advised.move.drive_there, desk.now)
  detail("there {arrival}, leave by {words.clock(local, advised.leave_by(), desk.now)}")

  uncovered = advised.move.lost.sum(area => Int(desk.land.places[area].population))
  if uncovered > 0 { detail("but {uncovered.with_commas()} lose cover", caution) }
  if desk.needs_moves_above(number) { detail("only after the moves above", caution) }
}

fn gap(desk: Desk, area: county.PlaceId) {
  place = desk.land.places[area]
  residents = Int(place.population).with_commas()
  is_covered_now = desk.present.depths[area] > 0
  heading(place.name, if is_covered_now { "new gap, {residents}" } else { residents })
  nearest = match desk.shown.nearest(area) {
    some((name, drive)) => "{name} is {words.minutes(drive)} away"
    none => "no free crew can get there"
  }

  detail(nearest)
}

table standing_color(standing: Standing) -> tui.Color {
  :free                     => :green
  :silent or :unclear       => :yellow
  :busy or :resting or :off => :usual
}

fn crew(desk: Desk, report: Report, local: Zone) {
  standing = report.standing(desk.when())
  heading(report.crew, standing.label, Style { color: standing_color(standing) })
  news = match report.status {
    :free(duty) if standing is :free => {
      "until {words.clock(local, duty.shift_end, desk.now)} at {desk.land.places[duty.place].name}"
    }
    :free(duty) if standing is :off => "shift end {words.clock(local, duty.shift_end, desk.now)}"
    :unclear | :tied => "see Problems"
    else => "last heard {words.clock(local, report.at, desk.now)}"
  }

  detail(news)
}

fn rota_problem_count(desk: Desk) -> Size { Int(desk.rota_file.mistake is not none) }

// The rota's come first, since there may be thousands of bad lines.
fn problem(desk: Desk, number: Size) -> Text {
  if number >= rota_problem_count(desk) {
    found = desk.lines.problem(number - rota_problem_count(desk))
    return if found.line is some(line) { "Line {line}: {found.reason}" } else { found.reason }
  }

  found = desk.rota_file.mistake else panic("it was counted")
  match found.line {
    some(line) => "Rota line {line}: {found.reason}"
    none => "The rota can't be read: {found.reason}"
  }
}
