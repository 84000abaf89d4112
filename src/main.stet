// cover PLACES ROADS STATUS
//
// Shows which neighborhoods are beyond quick reach of a free ambulance crew.
import cli
import io
import screen_io { ScreenIo }
import system
import terminal
import zone
import extra/term_ui as ui
import ./cells
import ./county_files
import ./desk { Desk, Limits }
import ./feed
import ./reader
import ./view

type Span = Duration where it > 0s, "has to be above zero"

// Shows the gaps in ambulance cover on a live map.
data Options {
  places: cli.File,  // a CSV file of name,x,y,population,standby
  roads: cli.File,  // a CSV file of from,to,minutes,one_way
  status: cli.File,  // the CSV file to follow, of time,crew,status,place,base,shift_end
  rota: cli.File?,  // a CSV file of shifts to follow, of crew,base,start,end
  target: Span = 8m,  // the longest drive that counts as cover
  silent_after: Span = 30m,  // how long a free crew counts without a new report
  replay: Text?,  // start the clock at TIME, such as 2027-01-08T17:40Z, and replay the file
}

Options is cli.Cli {
  places as "PLACES",
  roads as "ROADS",
  status as "STATUS",
  rota as "--rota FILE",
  replay as "--replay TIME"
}

// How long the program has to finish after a signal such as SIGTERM.
const time_to_stop = 5s
const poll_interval = 500ms

type BadInput { message: Text }

fn parse_file<T: Owned>(file: cli.File, parse: fn(Str) -> T fails county_files.BadRow) -> T {
  text = io.read_text(file.path()) catch e { fail BadInput { message: "{e.unquoted()}" } }
  parse(text) catch e {
    fail BadInput { message: "{file.text()}:{e.line}: {e.reason}" }
  }
}

// Reading a pipe or a device could wait for ever.
fn refuse_special_file(path: Path) {
  if io.stat(path) is some(found) and found.kind is not :file | :folder {
    fail io.error(path, :not_file)
  }
}

// It always reads the file, since an edit may keep its size and its modified time. `lead` is how
// far the desk's clock is ahead of the real one.
fn poll(status: Path, edit live: Desk, lead: Duration) {
  // Every look that succeeds gives the desk just what's in the file.
  claim if succeeds { Desk.follow called }
  claim before Desk.follow(_, given, _) { last io.read returned given }

  refuse_special_file(status)
  contents = io.read(status)

  // The clock is read after the file, so that no line is newer than it.
  live.follow(contents, Clock.now() + lead)
}

fn poll_rota(rota: Path, edit live: Desk) {
  refuse_special_file(rota)
  live.follow_rota(io.read_text(rota))
}

// At the start, a mistake in the rota stops the program, as one in the county does.
fn load_rota(file: cli.File, edit live: Desk) {
  poll_rota(file.path(), edit live) catch e { fail BadInput { message: "{e.unquoted()}" } }
  if live.rota_file.mistake is some(reader.Problem { line: some(line), reason }) {
    fail BadInput { message: "{file.text()}:{line}: {reason}" }
  }
}

type State { live: Desk, status: Path, rota: Path?, screen: view.Screen, lead: Duration }

fn load(options: Options) -> State {
  local = zone.local(system.time_zone()) catch e { fail BadInput { message: "{e}" } }
  places = parse_file(options.places, text => county_files.read_places(text))
  land = parse_file(options.roads, text => county_files.read_roads(text, places))
  limits = Limits { target: options.target, silent_after: options.silent_after }
  var lead = 0s
  if options.replay is some(text) {
    start = cells.parse_time(text)
      else fail BadInput { message: "--replay should look like 2027-01-08T17:40Z" }
    lead = start - Clock.now()
  }

  mode: feed.Mode = if options.replay is none { :live } else { :replay }
  var live = Desk.new(land, limits, mode, Clock.now() + lead)
  if options.rota is some(file) { load_rota(file, edit live) }
  status = options.status.path()
  poll(status, edit live, lead) catch e { fail BadInput { message: "{e.unquoted()}" } }
  State { live, status, rota: options.rota?.path(), screen: view.Screen { local }, lead }
}

fn State.catch_up(edit self) {
  // The rota is first, since it takes effect with the status file.
  if @rota is some(path) {
    poll_rota(path, edit @live) catch e { @live.lose_rota("{e.reason}") }
  }

  poll(@status, edit @live, @lead) catch e { @live.lose_file("{e.reason}", Clock.now() + @lead) }
}

fn State.show(edit self) {
  if ui.every("poll", poll_interval) { @catch_up() }
  if @live.lines.is_replay() and ui.is_pressed(:char('n'), help: "skip 5 min") {
    @lead += 5m
    @catch_up()
  }

  view.show(edit @live, edit @screen)
}

// Takes over the terminal, runs the view until it ends, and then puts the terminal back. A panic
// ends the program, since a map that had stopped following the crews would look like a true one.
fn run_on_screen(edit state: State) -> ui.Ending {
  (ending, received) = terminal.full_screen(time_to_stop, screen => with ScreenIo = screen.io() {
    ui.run_without_undo(ui.Options { uses_mouse: false }, (edit provider) => {
      with ui.View = edit provider { state.show() }
    })
  })

  // If a signal stopped the program, it exits by that signal once main has returned.
  if received is some(signal) { Signals.exit_with_signal(signal) }
  ending
}

fn main() -> u8 {
  options = cli.read<Options>("cover") catch e { return cli.report(e) }
  var state = load(options) catch e {
    return io.report(2, "cover: {system.unquoted_line(e.message)}")
  }

  ending = run_on_screen(edit state) catch e {
    return io.report(1, "cover: can't use the terminal: {e}")
  }

  match ending {
    :quit => 0
    :interrupted => 130  // as a shell reports Ctrl-C
  }
}
