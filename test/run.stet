// Runs the built program, PROGRAM, on a terminal of its own, with a large county and a real status
// file that grows, and then with a month's rota too.
import exec
import io
import net
import tasks
import extra/tui

// The county is a square of places, a minute apart, with ten residents and a standby post in each.
const side = 100
const crew_count = 100
const old_line_count = 100_000

fn write_county() {
  var places = "name,x,y,population\n", roads = "from,to,minutes\n"
  for x in 0..side {
    for y in 0..side {
      places.add("{x}/{y},{x},{y},10\n")
      if x > 0 { roads.add("{x - 1}/{y},{x}/{y},1\n") }
      if y > 0 { roads.add("{x}/{y - 1},{x}/{y},1\n") }
    }
  }

  io.save("places.csv", places)
  io.save("roads.csv", roads)
}

// The crews are packed in a 10 by 10 block, so nearly all of them have a move to make. Their shifts
// end a minute apart, from `first_end`.
fn free_lines(now: Moment, first_end: Moment) -> Text {
  var lines = ""
  for n in 0..crew_count {
    place = "{45 + n % 10}/{45 + n / 10}"
    lines.add("{now},M{n},free,{place},{place},{first_end + 1m * n}\n")
  }

  lines
}

fn write_status() {
  var lines = ""
  now = Clock.now()
  for n in 0..old_line_count {
    lines.add("{now - 1s * (old_line_count - n)},M{n % crew_count},busy\n")
  }

  io.save("status.csv", lines + free_lines(now, now + 6h))
}

// Each crew has a month of back-to-back shifts from `first_end`, a minute apart as above. The first
// ones are spread in a grid, and the rest are all over the county.
fn rota_rows(first_end: Moment) -> Text {
  var rows = "crew,base,start,end\n"
  for n in 0..crew_count {
    for shift in 0..93 {
      (x, y) = ((5 + n % 10 * 10 + shift * 7) % side, (5 + n / 10 * 10 + shift * 13) % side)
      start = first_end + 1m * n + 8h * shift
      rows.add("M{n},{x}/{y},{start},{start + 8h}\n")
    }
  }

  rows
}

// Plays the program's output on `screen`, which is a terminal emulator, until that shows `text`.
fn wait_for(terminal: net.Conn, edit screen: tui.Pane, text: Str) {
  start = Clock.monotonic()
  while not screen.frame(0).text().contains(text) {
    output = tasks.limit_waits(60s, () => terminal.next()) catch _ { none }
    if output is some(bytes) and Clock.monotonic() - start < 60s {
      _ = screen.push(bytes)
    } else {
      panic("it didn't show {text}, but {screen.frame(0).text()}")
    }
  }

  Console.print("{text} after {Clock.monotonic() - start}")
}

fn launch(has_rota: Bool) -> exec.Child {
  program = Env.get("PROGRAM") else panic("PROGRAM isn't set")
  options = exec.Start {
    input: :terminal,
    output: :terminal,
    rows: 40,
    columns: 120,
    input_permit: exec.any_input(),
  }

  started = if has_rota {
    exec.start("{program} places.csv roads.csv status.csv --rota rota.csv", options)
  } else {
    exec.start("{program} places.csv roads.csv status.csv", options)
  }

  :started(child) = take started else panic("it didn't start")
  child
}

fn follow_status() {
  write_status()
  child = launch(has_rota: false)
  terminal = Exec.stream(child, :input) else panic("it has no terminal")
  var screen = tui.Pane.new(120, 40, 0)

  // That's the block, 8 rows of 10 on each of its sides, and 28 places off each corner.
  wait_for(terminal, edit screen, "5,320 of 100,000, 100 of 100 crews free")

  // A lone crew reaches 145 places.
  wait_for(terminal, edit screen, "+1,450")

  // M0 is at a corner, and alone reaches the 9 places that are just 8 minutes outward from it.
  io.append_lines("status.csv", "{Clock.now()},M0,busy\n")
  wait_for(terminal, edit screen, "5,230 of 100,000, 99 of 100 crews free")
  terminal.add("\x1b[C".bytes)
  wait_for(terminal, edit screen, "98 of 100 crews free")
  terminal.add("c".bytes)
  wait_for(terminal, edit screen, "off duty")

  // Back in the present, shifts now end all through the drives.
  terminal.add("\x1b[Dm".bytes)
  wait_for(terminal, edit screen, "99 of 100 crews free")
  io.append_lines("status.csv", free_lines(Clock.now(), Clock.now() + 10m))
  wait_for(terminal, edit screen, "5,320 of 100,000, 100 of 100 crews free")
  wait_for(terminal, edit screen, "+1,450")

  // Each hold and release plans all the moves again.
  terminal.add("ch".bytes)
  wait_for(terminal, edit screen, "held until")
  terminal.add("m".bytes)
  wait_for(terminal, edit screen, "Held: M0")
  terminal.add("ch\x1b[Bhm".bytes)
  wait_for(terminal, edit screen, "Held: M1")
  quit(child, terminal)
}

fn follow_rota() {
  now = Clock.now()
  rows = rota_rows(now + 10m)
  io.save("status.csv", free_lines(now, now + 10m))
  io.save("rota.csv", rows)
  child = launch(has_rota: true)
  terminal = Exec.stream(child, :input) else panic("it has no terminal")
  var screen = tui.Pane.new(120, 40, 0)
  wait_for(terminal, edit screen, "5,320 of 100,000, 100 of 100 crews free")
  wait_for(terminal, edit screen, "M0 off, M0 on")
  wait_for(terminal, edit screen, "+1,450")

  terminal.add("chm".bytes)
  wait_for(terminal, edit screen, "Held: M0")

  // M0 leaves its 9 places, and reaches 145 at its base, less the 18 that are off the county.
  terminal.add("\x1b[C".bytes)
  wait_for(terminal, edit screen, "6,500 of 100,000, 99 of 100 crews free, 1 expected")

  // A save replaces the file, as many editors do.
  terminal.add("\x1b[Dp".bytes)
  io.save("rota.csv", rows + "M0,Nowhere,{now},{now + 1h}\n")
  wait_for(terminal, edit screen, "Rota line 9302:")
  io.save("rota.csv", rows + "Spare,0/0,{now},{now + 1h}\n")
  wait_for(terminal, edit screen, "Spare is missing")
  quit(child, terminal)
}

fn quit(child: exec.Child, terminal: net.Conn) {
  terminal.add("q".bytes)

  // Read to the end, since it can't end while the terminal's buffer is full.
  while tasks.limit_waits(60s, () => terminal.next()) is not none {}
  if not exec.wait_for_end(child) is :exited(0) { panic("it didn't end cleanly") }
}

fn main() {
  write_county()
  follow_status()
  follow_rota()
}
