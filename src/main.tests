// These tests run the real main on a fake terminal. Time is simulated, so waiting takes no time.
import sockets { FakeSignals }
import system { FakeDisk, FakeEnv, FakeLog, FakeStdin, FakeStdout }
import tasks
import time
import unix { FakeTerminal }
import extra/tui
import ./samples { busy_line, demo_places, demo_roads, free_line, rota_header, shift_row }
import ./screens { down, single_spaced }

const control_c = "\x03"

fn disk_with_county() -> FakeDisk {
  var disk = FakeDisk.new()
  disk.write_file("places.csv", "name,x,y,population\nAsh,0,0,1000\nBirch,9,0,500\n")
  disk.write_file("roads.csv", "from,to,minutes\nAsh,Birch,10\n")
  disk.write_file("status.csv", "time,crew,status,place,base,shift_end\n")
  disk
}

with Env = FakeEnv { arguments: ["places.csv", "roads.csv", "status.csv"] },
  Fs, Disk, FileInfo, FileControl = disk_with_county(),
  Log = FakeLog.new(),
  Signals = FakeSignals.new(),
  Stdin = FakeStdin { input: [], stays_open: true },
  Stdout, Console = FakeStdout.new(),
  Terminal = FakeTerminal.new()

test "q quits, and the terminal is put back" {
  // If the q were lost, the program would rightly keep running.
  run_as_written()
  Stdin.after(2s, "q")
  expect main() == 0 and Terminal.mode is :normal
  expect Stdout.out.contains("1,500")
}

test "Ctrl-C isn't a success" {
  run_as_written()
  Stdin.after(1s, control_c)
  expect main() == 130
}

test "the terminal is put back after SIGTERM" {
  run_as_written()  // If the signal were lost, the program would rightly keep running.
  Signals.after(1s, :term)
  _ = main()
  expect Terminal.mode is :normal and Signals.exit_signal == :term
}

test "it says so if there's no terminal" {
  Terminal.attached = false
  expect main() == 1 and Log.lines.any(line => line.contains("can't use the terminal"))
}

test "a mistake in the county is reported with its file and line" {
  run_as_written()
  Fs.write_file("roads.csv", "from,to,minutes\nAsh,Elm,10\n")
  expect main() == 2 and Log.lines == ["cover: roads.csv:2: there's no place called Elm"]
}

// A has 100 residents and B has 900, and M1 is free at A.
fn join_a_and_b(rows: Str) {
  Fs.write_file("places.csv", "name,x,y,population\nA,0,0,100\nB,9,0,900\n")
  Fs.write_file("roads.csv", "from,to,minutes,one_way\n{rows}")
  Fs.write_file("status.csv", free_line("12:00", "M1", "A"))
  Env.arguments.append(["--replay", "2027-01-08T12:00Z"])
}

test "a road that's listed each way with different minutes is refused" {
  run_as_written()
  join_a_and_b(each("A,B,12,\nB,A,3,\n", "A,B,12,yes\nB,A,3,\n"))
  Stdin.after(1s, "q")
  reason = "B and A have a row each way with different minutes, so mark both rows one way"
  expect main() == 2 and Log.lines == ["cover: roads.csv:3: {reason}"]
}

test "a road that's listed each way keeps each direction's minutes" {
  join_a_and_b(each("A,B,12,yes\nB,A,3,yes\n", "A,B,12,\nB,A,12.0,\n"))
  while_running(() => {
    Stdin.after(0s, "g")
    expect shown().contains(" 100 of 1,000") and shown().contains("M1 is 12 min away")
  })
}

test "of two roads that are listed in the same direction, the quicker is taken" {
  join_a_and_b("A,B,12,\nA,B,3,\n")
  while_running(() => { expect shown().contains("1,000 of 1,000") })
}

test "a status file that isn't there at the start is a mistake" {
  run_as_written()
  _ = Fs.files.swap_remove("status.csv")
  expect main() == 2 and Log.lines == ["cover: status.csv: no such file or folder"]
}

// Waits for the program to catch up, and returns what its terminal then shows.
fn shown() -> Text {
  _ = tasks.sleep(2s)
  var pane = tui.Pane.new(80, 24, 0)
  _ = pane.push(Stdout.out)
  pane.frame(0).text()
}

fn add_line(crew: Str, cells: Str) {
  line = "{time.format(Clock.now())},{crew},{cells}\n"
  Fs.files["status.csv"].extend(line)
}

// Runs the program while `act` plays the world around it.
fn while_running(act: concurrent fn()) {
  run_as_written()
  (code, _) = tasks.all(
    () => main(),
    () => {
      act()
      Stdin.after(1s, "q")
    },
  )
  expect code == 0
}

test "the screen follows a file that's being written, removed and put back" {
  while_running(() => {
    shift_end = time.format(Clock.now() + 8h)
    expect shown().contains(" 0 of 1,500")
    add_line("M1", "free,Ash,Ash,{shift_end}")
    add_line("M2", "free,Birch,Ash,{shift_end}")
    expect shown().contains("1,500 of 1,500")
    add_line("M1", "busy")
    expect shown().contains(" 500 of 1,500")

    contents = Fs.files.swap_remove("status.csv") else panic("it was there")
    expect shown().contains(" 0 of 1,500") and shown().contains("status file is back")
    Fs.write_file("status.csv", contents)
    expect shown().contains(" 500 of 1,500") and not shown().contains("status file is back")
  })
}

test "a file that couldn't be read for a while counts again, though it hasn't changed" {
  while_running(() => {
    add_line("M1", "free,Ash,Ash,{time.format(Clock.now() + 8h)}")
    expect shown().contains("1,000 of 1,500")
    Fs.denied.push("status.csv")
    expect shown().contains(" 0 of 1,500")
    Fs.denied.clear()
    expect shown().contains("1,000 of 1,500")
  })
}

test "an edit that keeps the file's size and modified time is noticed" {
  while_running(() => {
    add_line("M1", "free,Ash,Ash,{time.format(Clock.now() + 8h)}")
    expect shown().contains("1,000 of 1,500")
    before = io.stat("status.csv") catch _ { none }
    Fs.files["status.csv"] = Fs.files["status.csv"].replace("free", "busy")
    expect before is not none and (io.stat("status.csv") catch _ { none }) == before
    expect shown().contains(" 0 of 1,500")
  })
}

test "a late free line doesn't bring back the cover that a garbled one took away" {
  while_running(() => {
    free = "free,Ash,Ash,{time.format(Clock.now() + 8h)}"
    add_line("M1", free)
    expect shown().contains("1,000 of 1,500")

    held_up = "{time.format(Clock.now())},M1,{free}\n"
    _ = tasks.sleep(1s)
    Fs.files["status.csv"].extend("M1,busy\n{held_up}")
    expect shown().contains(" 0 of 1,500") and shown().contains("Problems 2!")
    add_line("M1", free)
    expect shown().contains("1,000 of 1,500")
  })
}

test "the options set the target and when a crew is silent" {
  Env.arguments.append(["--target", "10m", "--silent-after", "1m"])
  while_running(() => {
    add_line("M1", "free,Ash,Ash,{time.format(Clock.now() + 8h)}")
    expect shown().contains("1,500 of 1,500")
    _ = tasks.sleep(1m)
    expect shown().contains(" 0 of 1,500")
  })
}

test "a replay starts at its time, and n skips ahead" {
  Env.arguments.append(["--replay", "2020-05-01T12:00Z"])
  Fs.write_file(
    "status.csv",
    "2020-05-01T11:59Z,M1,free,Ash,Ash,2020-05-01T20:00Z\n2020-05-01T12:04Z,M1,busy\n",
  )
  while_running(() => {
    expect shown().starts_with("REPLAY 12:00:0") and shown().contains("1,000 of 1,500")
    Stdin.after(0s, "n")
    expect shown().starts_with("REPLAY 12:05:0") and shown().contains(" 0 of 1,500")
  })
}

test "n doesn't move a live clock" {
  while_running(() => {
    add_line("M1", "free,Ash,Ash,{time.format(Clock.now() + 3m)}")
    Stdin.after(0s, "n")
    expect shown().contains("1,000 of 1,500")
  })
}

test "a wrong option is refused" {
  run_as_written()
  Env.arguments.push(each("--replay=noon", "--target=0m", "--silent-after=soon"))
  expect main() == 2
}

test "a folder isn't a status file" {
  run_as_written()
  Env.arguments[2] = "/tmp"
  expect main() == 2 and Log.lines.any(line => line.contains("folder"))
}

test "a device isn't a status file" {
  run_as_written()
  Env.arguments[2] = "/dev/null"
  expect main() == 2
}

fn use_rota(rows: Str) {
  Fs.write_file("rota.csv", rota_header + rows)
  Env.arguments.append(["--rota", "rota.csv"])
}

test "a mistake in the rota at the start is reported with its file and line" {
  run_as_written()
  (row, reason) = each(
    (shift_row("m3", "Birch", "20:00", "23:00"), "it overlaps another of m3's shifts"),
    (shift_row("M4", "Nowhere", "14:00", "22:00"), "there's no place called Nowhere"),
    (shift_row("M4", "Birch", "14:00", "14:00"), "end has to be after start"),
  )
  use_rota(shift_row("M3", "Ash", "13:00", "21:00") + row)
  expect main() == 2 and Log.lines == ["cover: rota.csv:3: {reason}"]
}

test "a rota that can't be read at the start is a mistake" {
  run_as_written()
  path = each("rota.csv", "/tmp", "/dev/null")
  Env.arguments.append(["--rota", path])
  expect main() == 2 and Log.lines.any(line => line.starts_with("cover: {path}: "))
}

test "Problems follows a rota that's spoiled, removed and put back" {
  row = shift_row("M3", "Ash", "13:00", "21:00")
  use_rota(row)
  while_running(() => {
    Stdin.after(0s, "p")
    expect not shown().contains("!")
    Fs.files["rota.csv"].extend(row)
    expect shown().contains("Rota line 3: it overlaps") and shown().contains("Problems 1!")
    Fs.write_file("rota.csv", rota_header + row)
    expect not shown().contains("!")

    _ = Fs.files.swap_remove("rota.csv")
    expect shown().contains("The rota can't be read: no")
    Fs.write_file("rota.csv", rota_header + row)
    expect not shown().contains("!")
  })
}

test "the timeline follows an edit to the rota" {
  Env.arguments.append(["--replay", "2027-01-08T12:00Z"])
  use_rota(shift_row("M3", "Ash", "13:00", "21:00"))
  while_running(() => {
    expect shown().contains("M3 on 66.6%")
    Fs.write_file("rota.csv", rota_header + shift_row("M3", "Birch", "13:00", "21:00"))
    expect shown().contains("M3 on 33.3%")
  })
}

const demo_status: [u8] = embed "../demo/status.csv"

fn replay_demo(start: Str) {
  Fs.write_file("places.csv", demo_places)
  Fs.write_file("roads.csv", demo_roads)
  Fs.write_file("status.csv", demo_status)
  Env.arguments.append(["--replay", start])
}

test "the demo loses the east of the county to a call, and suggests a move there" {
  replay_demo("2027-01-08T17:40Z")
  while_running(() => {
    // This is README.md's example.
    expect shown().contains("80.4% covered in 8 min: 83,800 of 104,200, 6 of 9 crews free")
    expect words_shown().contains("1. M1 to Eastwick +9,000") and not shown().contains("!")
    expect shown().contains("18:00 M3 off 75.4%")
      and shown().contains("there 18:05, leave by 22:34")
    Stdin.after(0s, "n")
    expect shown().contains("59.3% covered") and shown().contains("1. M1 to Eastwick")
  })
}

test "the demo's moves at 17:55 allow for M3 going off at 18:00" {
  replay_demo("2027-01-08T17:55Z")
  while_running(() => {
    list = shown().lines().map(line => single_spaced(line)).join("\n")
    expect list.contains("1. M2 to Stonebridge +4,800") and not list.contains("\n3. ")
    expect list.contains("2. M7 to Fernhill +1,000") and list.contains("but 1,900 lose cover")
  })
}

const demo_rota: [u8] = embed "../demo/rota.csv"

test "with the demo's rota, a move relies on M10, which then fails to report" {
  replay_demo("2027-01-08T17:55Z")
  Fs.write_file("rota.csv", demo_rota)
  Env.arguments.append(["--rota", "rota.csv"])
  while_running(() => {
    expect shown().contains("18:00 M3 off, M10 on 84.4%") and not shown().contains("!")
    expect shown().contains("10,400 rely on relief")
    Stdin.after(0s, "np")
    expect shown().contains("M10 is missing") and shown().contains("Problems 1!")
  })
}

test "in a replay, a hold ends with the fourth skip, and no file is written" {
  replay_demo("2027-01-08T12:00Z")
  Fs.write_file("status.csv", free_line("12:00", "M1", "Ring Road"))
  before = copy Fs.files
  while_running(() => {
    expect shown().contains("h hold") and shown().contains("q quit")
    Stdin.after(0s, "hnnn")
    expect shown().starts_with("REPLAY 12:15") and shown().contains("Held: M1")
    expect not shown().contains("+10,100")
    Stdin.after(0s, "n")
    expect shown().contains("+10,100") and not shown().contains("Held")
  })

  expect Fs.files == before
}

fn words_shown() -> Text { single_spaced(shown()) }

test "h holds the crew that was picked, though another has been listed above it since" {
  replay_demo("2027-01-08T12:00Z")
  Fs.write_file(
    "status.csv",
    free_line("12:00", "M2", "Ring Road")
      + free_line("12:00", "M3", "Eastwick")
      + free_line("12:02", "M1", "Harbor"),
  )
  while_running(() => {
    Stdin.after(0s, "c{down}nhm")
    text = words_shown()
    expect text.contains("Held: M3") and text.contains("1. M2 to Elm Park +8,100")
    expect text.contains("2. M1 to Old Town +1,500")
  })
}

fn replay_a_call_for_the_first_move() {
  replay_demo("2027-01-08T12:00Z")
  Fs.write_file(
    "status.csv",
    free_line("12:00", "M1", "Ring Road")
      + free_line("12:00", "M2", "Eastwick")
      + busy_line("12:02", "M1"),
  )
}

test "h holds nobody once the picked move has gone, until another is picked" {
  replay_a_call_for_the_first_move()
  while_running(() => {
    Stdin.after(0s, "nh")
    text = words_shown()
    expect not text.contains("Held") and text.contains("1. M2 to Old Town +14,600")
    expect not text.contains("+ won")
    Stdin.after(0s, "{down}h")
    expect words_shown().contains("Held: M2")
  })
}

test "after h, the move that takes the held one's row is picked" {
  replay_a_call_for_the_first_move()
  while_running(() => {
    Stdin.after(0s, "hh")
    expect shown().contains("Held: M1, M2")
  })
}

test "a live hold ends by itself" {
  while_running(() => {
    add_line("M1", "free,Birch,Birch,{time.format(Clock.now() + 8h)}")
    expect shown().contains("1. M1 to Ash")
    Stdin.after(0s, "h")
    _ = tasks.sleep(20m - 10s)
    expect shown().contains("Held: M1") and not shown().contains("M1 to Ash")
    _ = tasks.sleep(5s)
    expect shown().contains("1. M1 to Ash") and not shown().contains("Held")
  })
}
