// cover PLACES ROADS
//
// Shows which neighborhoods are beyond quick reach of a free ambulance crew.
import cli
import io
import screen_io { ScreenIo }
import system
import terminal
import extra/term_ui as ui
import ./county { County }
import ./county_files
import ./view

// Shows the gaps in ambulance cover on a live map.
data Options {
  places: cli.File,  // a CSV file of name,x,y,population,standby
  roads: cli.File,   // a CSV file of from,to,minutes,one_way
}

Options is cli.Cli { places as "PLACES", roads as "ROADS" }

// How long the program has to finish after a signal such as SIGTERM.
const time_to_stop = 5s

type BadInput { message: Text }

fn parse_file<T: Owned>(file: cli.File, parse: fn(Str) -> T fails county_files.BadRow) -> T {
  text = io.read_text(file.path()) catch e { fail BadInput { message: "{e.unquoted()}" } }
  parse(text) catch e {
    fail BadInput { message: "{file.text()}:{e.line}: {e.reason}" }
  }
}

fn load(options: Options) -> County {
  places = parse_file(options.places, text => county_files.read_places(text))
  parse_file(options.roads, text => county_files.read_roads(text, places))
}

// Takes over the terminal, runs the view until it ends, and then puts the terminal back. A panic
// ends the program, since a map that had stopped following the crews would look like a true one.
fn run_on_screen(land: County) -> ui.Ending {
  (ending, received) = terminal.full_screen(time_to_stop, screen => with ScreenIo = screen.io() {
    ui.run_without_undo(ui.Options { uses_mouse: false }, (edit provider) => {
      with ui.View = edit provider { view.show(land) }
    })
  })

  // If a signal stopped the program, it exits by that signal once main has returned.
  if received is some(signal) { Signals.exit_with_signal(signal) }
  ending
}

fn main() -> u8 {
  options = cli.read<Options>("cover") catch e { return cli.report(e) }
  land = load(options) catch e {
    return io.report(2, "cover: {system.unquoted_line(e.message)}")
  }

  ending = run_on_screen(land) catch e { return io.report(1, "cover: can't use the terminal: {e}") }
  match ending {
    :quit => 0
    :interrupted => 130  // as a shell reports Ctrl-C
  }
}
