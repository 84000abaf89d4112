// What the screen shows, and what each key does.
import zone { Zone }
import extra/term_ui as ui
import extra/tui { Run, Style }
import ./desk { Desk }
import ./lists { Tab }
import ./map
import ./words

const side_width = 30
const max_zoom = 6
const strong = Style { bold: true }
const alarm = Style { color: :red, bold: true, reverse: true }

// What the coordinator has chosen to look at.
pub data Screen { local: Zone, tab: Tab = :gaps, selected: Size = 0, zoom: Size = 0 }

// This runs again after every key or timer, so change the state only inside a handler.
pub fn show(desk: Desk, edit screen: Screen) {
  headline(desk, screen.local)
  if desk.outage is some(reason) {
    ui.label(" No crew counts until the status file is back: {reason} ", style: alarm)
  }

  ui.row(height: :fill, gap: 1, () => {
    ui.column(width: :fixed(side_width), () => {
      tab_bar(desk, screen.tab)
      ui.separator()
      screen.selected = lists.show(screen.tab, screen.selected, desk, screen.local)
    })

    ui.column(width: :fill, () => {
      marks = screen.tab.marks(screen.selected, desk)
      ui.canvas((edit frame) => map.draw(edit frame, desk.land, desk.shown, marks, screen.zoom))
      ui.styled_text(map.legend(), wraps: false)
    })
  })

  if ui.is_pressed(:char('+'), help: "zoom in") or ui.is_pressed(:char('=')) {
    screen.zoom = min(screen.zoom + 1, max_zoom)
  }

  if ui.is_pressed(:char('-'), help: "out") { screen.zoom = max(screen.zoom - 1, 0) }
  for tab in Tab.all {
    if ui.is_pressed(:char(tab.key)) { (screen.tab, screen.selected) = (tab, 0) }
  }

  if ui.is_pressed(:char('q'), help: "quit") { ui.quit() }
  ui.key_help()
}

fn headline(desk: Desk, local: Zone) {
  (covered, everyone) = (desk.shown.covered, desk.land.population())
  ui.styled_text(
    runs: [
      Run {
        text: if desk.lines.mode is :replay { "REPLAY" } else { "LIVE" },
        style: Style { reverse: true },
      },
      Run { text: " {local.format("%T", desk.now)} " },
      Run { text: "{words.percent(covered, everyone)} covered", style: strong },
      Run { text: " in {words.minutes(desk.limits.target)}: " },
      Run { text: "{covered.with_commas()} of {everyone.with_commas()}, " },
      Run { text: "{desk.shown.team.size} of {desk.reports.size} crews free" },
    ],
    wraps: false,
  )
}

// Each title's first letter is its key.
fn tab_bar(desk: Desk, current: Tab) {
  var runs = List<Run>()
  for tab in Tab.all {
    has_problems = tab is :problems and tab.size(desk) > 0
    style = Style { reverse: tab == current, color: if has_problems { :yellow } else { :usual } }
    runs.push(Run { text: tab.title[..1], style: Style { ..style, bold: true, underline: true } })
    runs.push(Run { text: tab.title[1..], style })
    runs.push(Run {
      text: if has_problems { " {tab.size(desk)}!" } else { "  " },
      style: Style { ..style, reverse: false },
    })
  }

  ui.styled_text(runs, wraps: false)
}
