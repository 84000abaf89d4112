// What the screen shows, and what each key does.
import zone { Zone }
import extra/term_ui as ui
import extra/tui { Run, Style }
import ./desk { Desk }
import ./lists { Listing, Tab }
import ./map
import ./pick { Pick }
import ./timeline { ShiftChange }
import ./whole_list { Window }
import ./words

pub const side_width = 32
const max_zoom = 6
const strong = Style { bold: true }
const forecast = Style { color: :magenta, bold: true, reverse: true }
const alarm = Style { color: :red, bold: true, reverse: true }

// What the coordinator has chosen to look at.
pub data Screen {
  local: Zone,
  tab: Tab = :moves,
  picked: Pick = Pick.new(),
  moves_in_view: Window = Window {},
  zoom: Size = 0,
}

// This runs again after every key or timer, so change the state only inside a handler.
pub fn show(edit desk: Desk, edit screen: Screen) {
  listing = Listing.new(screen.tab, desk)
  screen.picked.follow_crew(listing.crews())
  headline(desk, screen.local)
  timeline(desk, screen.local)
  if desk.outage is some(reason) {
    ui.label(" No crew counts until the status file is back: {reason} ", style: alarm)
  }

  ui.row(height: :fill, gap: 1, () => {
    ui.column(width: :fixed(side_width), () => {
      tab_bar(desk, screen.tab)
      ui.separator()
      listing.show(edit screen.picked, edit screen.moves_in_view, screen.local)
      ui.separator()
      extra_crew(desk)
    })

    ui.column(width: :fill, () => {
      marks = map.Marks { ..listing.marks(screen.picked), extra_crew: desk.advice.extra?.place }

      ui.canvas((edit frame) => map.draw(edit frame, desk.land, desk.shown, marks, screen.zoom))
      ui.styled_text(map.legend(marks), wraps: false)
    })
  })

  take_keys(edit desk, edit screen)
  screen.picked.note_crew(Listing.new(screen.tab, desk).crews())
  ui.key_help()
}

// The list has already taken those that move the pick.
fn take_keys(edit desk: Desk, edit screen: Screen) {
  if ui.is_pressed(:right, help: "later") { desk.show_later() }
  if ui.is_pressed(:left, help: "earlier") { desk.show_earlier() }
  if desk.chosen is not none and ui.is_pressed(:escape, help: "now") { desk.show_present() }
  if ui.is_pressed(:char('+'), help: "zoom in") or ui.is_pressed(:char('=')) {
    screen.zoom = min(screen.zoom + 1, max_zoom)
  }

  if ui.is_pressed(:char('-'), help: "out") { screen.zoom = max(screen.zoom - 1, 0) }
  for tab in Tab.all {
    if ui.is_pressed(:char(tab.key)) { (screen.tab, screen.picked) = (tab, Pick.new()) }
  }

  if desk.chosen is none
      and ui.is_pressed(:char('h'), help: "hold")
      and screen.picked.crew_among(Listing.new(screen.tab, desk).crews()) is some(crew) {
    desk.toggle_hold(crew)
  }

  if ui.is_pressed(:char('q'), help: "quit") { ui.quit() }
}

fn headline(desk: Desk, local: Zone) {
  (covered, everyone) = (desk.shown.covered, desk.land.population())
  mode = if desk.lines.is_replay() { "REPLAY" } else { "LIVE" }
  title = match desk.chosen {
    some(at) => Run { text: "FORECAST for {words.clock(local, at, desk.now)}", style: forecast }
    none => Run { text: "{mode} {local.format("%T", desk.now)}", style: Style { reverse: true } }
  }

  expected = desk.shown.team.count(unit => unit.crew.is_expected())
  runs: List<Run> = [
    title,
    Run { text: " {words.percent(covered, everyone)} covered", style: strong },
    Run { text: " in {words.minutes(desk.limits.target)}: " },
    Run { text: "{covered.with_commas()} of {everyone.with_commas()}, " },
    Run { text: "{desk.shown.team.size - expected} of {desk.reports.size} crews free" },
    Run { text: if expected > 0 { ", {expected} expected" } else { "" } },
  ]

  // At 80 columns, there's seldom room on the line for the expected crews.
  ui.styled_text(runs, wraps: expected > 0)
}

// Such as "M2 off, M3 on".
fn comings_and_goings(change: ShiftChange) -> Text {
  var parts = List<Text>()
  for (names, way) in [(change.leaving[..], "off"), (change.arriving[..], "on")] {
    if not names.is_empty() { parts.push("{words.few_names(names).join("+")} {way}") }
  }

  parts.join(", ")
}

// The present, and then the shift changes from just before the one on show.
fn timeline(desk: Desk, local: Zone) {
  passed = desk.shift_changes.count(change => change.at < desk.when().at)
  runs = timeline_runs(desk, max(passed - 1, 0), local)
  ui.with_size(height: :fixed(1), (columns, _) => {
    // With relief in them, two changes may be too long for the line.
    is_cut_off = not desk.findings.expected.is_empty()
      and runs.find_where(run => run.style == forecast) is some(on_show)
      and runs[..=on_show].sum(run => tui.display_width(run.text)) >= columns
    ui.styled_text(if is_cut_off { timeline_runs(desk, passed, local) } else { runs }, wraps: false)
  })
}

fn timeline_runs(desk: Desk, skipped: Size, local: Zone) -> List<Run> {
  everyone = desk.land.population()
  now = "Now {words.percent(desk.present.covered, everyone)}"
  var runs: List<Run> = [Run { text: now, style: Style { bold: desk.chosen is none } }]
  if skipped > 0 { runs.push(Run { text: " …" }) }
  for change in desk.shift_changes[skipped..] {
    (time, who) = (words.clock(local, change.at, desk.now), comings_and_goings(change))
    runs.push(Run { text: " → ", style: Style { dim: true } })
    runs.push(Run {
      text: "{time} {who} {words.percent(change.covered, everyone)}",
      style: if change.at == desk.chosen { forecast } else { Style {} },
    })
  }

  runs
}

fn extra_crew(desk: Desk) {
  ui.styled_text([map.star, Run { text: " One extra crew", style: strong }], wraps: false)
  ui.text(match desk.advice.extra {
    some(best) => "at {desk.land.places[best.place].name} adds {best.gain.with_commas()}"
    none => "adds nobody at any post"
  })
}

// Each title's first letter is its key.
fn tab_bar(desk: Desk, current: Tab) {
  problem_count = lists.problem_count(desk)
  var runs = List<Run>()
  for tab in Tab.all {
    has_problems = tab is :problems and problem_count > 0
    style = Style { reverse: tab == current, color: if has_problems { :yellow } else { :usual } }
    runs.push(Run { text: tab.title[..1], style: Style { ..style, bold: true, underline: true } })
    runs.push(Run { text: tab.title[1..], style })
    runs.push(Run {
      text: if has_problems { " {problem_count}!" } else { "  " },
      style: Style { ..style, reverse: false },
    })
  }

  ui.styled_text(runs)
}
