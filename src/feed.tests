import unicode
import ./county { name_key }
import ./ledger
import ./samples { busy_line, free_line, moment, stamp, two_free, valley }

fn Feed.follow(edit self, contents: [u8], clock: Str) -> Text {
  @update(contents, valley(), moment(clock))
  @standings(clock)
}

fn Feed.standings(edit self, clock: Str) -> Text {
  when = crews.When { now: moment(clock), at: moment(clock), silent_after: 30m }
  @advance(when.now).map(report => "{report.crew} {report.standing(when).label}").join(", ")
}

test "added lines take effect" {
  var feed = Feed.new(:live)
  expect feed.follow("\u{feff}{two_free()}", "12:00") == "M1 free, M2 free"
  expect feed.follow("\u{feff}{two_free()}{busy_line("12:05", "m1")}", "12:05")
    == "M2 free, m1 busy"
  expect feed.problem_count() == 0 and feed.standings("12:31") == "M2 silent, m1 busy"
}

test "a character that can't be seen doesn't make a new crew" {
  name = each("M1\u{200b}", "\u{200e}M1", "M\u{ad}1", "\u{feff}M1")
  var feed = Feed.new(:live)
  expect feed.follow(two_free() + busy_line("12:05", name), "12:05").count("free") == 1
}

// Lines that may have said that M1 was busy at 12:05.
fn bad_lines() -> List<Text> {
  [
    "{stamp("12:05")},M1,bussy\n",
    "12:05,M1,busy\n",
    "M1,busy\n",
    "{stamp("12:05")},\"M1,busy\n",
    "{stamp("12:05")},M9,busy{busy_line("12:05", "M1")}",
    free_line("12:05", "M1", "Elm"),
    free_line("19:00", "M1", "Ash"),
    "12:05 M1 busy\n",
    "{stamp("12:05")};M1;busy\n",
    "{stamp("12:05")},M1{busy_line("12:05", "M9")}",
  ]
}

test "a garbled line takes its crew out of cover until a good one comes" {
  garbled = each(bad_lines() + ["{stamp("11:00")},M1,\n", busy_line("11:59", "M1")])
  var feed = Feed.new(:live)
  expect feed.follow(two_free() + garbled, "12:05") == "M1 unclear, M2 free"
  expect feed.problem_count() == 1 and feed.problem(0).line == 3
  mended = two_free() + garbled + free_line("12:06", "M1", "Ash")
  expect feed.follow(mended, "12:06") == "M1 free, M2 free"
}

test "a garbled line takes its crew out of cover, though the name isn't a cell or a word" {
  (crew, rest) = each(
    ("Medic 1", " Medic 1 busy"),
    ("M1", ",M1 busy"),
    ("M1", ",M1busy"),
    ("M1", "M1,busy"),
    ("M1", "|M1|busy"),
    ("M1", ",\x00M\x001\x00,\x00busy"),
  )
  var feed = Feed.new(:live)
  contents = free_line("12:00", crew, "Ash") + "{stamp("12:05")}{rest}\n"
  expect feed.follow(contents, "12:05") == "{crew} unclear"
}

test "a call isn't lost in a comment that had no line ending" {
  var feed = Feed.new(:live)
  contents = two_free() + "# night shift"
  _ = feed.follow(contents, "12:01")
  expect feed.follow(contents + busy_line("12:05", "M1"), "12:05") == "M1 unclear, M2 free"
  expect feed.problem_count() == 1
}

test "a late free line doesn't undo a garbled one" {
  var feed = Feed.new(:live)
  if each(false, true) { _ = feed.follow(two_free(), "12:00") }
  garbled = two_free() + each(bad_lines())
  _ = feed.follow(garbled, "12:05")

  late = garbled + free_line(each("11:58", "12:00", "12:04"), "m1", "Ash")
  expect feed.follow(late, "12:06").lower_ascii().contains("m1 unclear")
  expect feed.problem(0) == Problem { line: 4, reason: ledger.Objection.maybe_late.reason }
  expect feed.follow(late + free_line("12:05", "M1", "Ash"), "12:06") == "M1 free, M2 free"
}

test "a late free line doesn't undo a garbled one that was its crew's first" {
  var feed = Feed.new(:live)
  garbled = each(bad_lines())
  expect feed.follow(garbled, "12:05") == ""
  expect feed.follow(garbled + free_line("12:04", "M1", "Ash"), "12:06") == "M1 unclear"
}

test "nor does it where the new crew's name wasn't a cell or a word" {
  (crew, garbled) =
    each(("Medic 1", "{stamp("12:05")} Medic 1 busy\n"), ("M0", "{stamp("12:00")},M1,bM0,busy\n"))
  var feed = Feed.new(:live)
  if each(false, true) { _ = feed.follow("", "12:00") }
  _ = feed.follow(garbled, "12:05")
  late = garbled + free_line("12:04", crew, "Ash")
  expect feed.follow(late, "12:06") == "{crew} unclear"
  expect feed.follow(late + free_line("12:05", crew, "Ash"), "12:06") == "{crew} free"
}

test "an old garbled line with no time is taken to be newer than the lines above it" {
  (above, late, good) =
    each((two_free(), "12:00", "12:01"), (busy_line("12:04", "M2"), "12:03", "12:04"))
  mode = each(Mode.all)
  var feed = Feed.new(mode), other = Feed.new(mode)
  garbled = above + "M1,busy\n"
  expect feed.follow(garbled + free_line(late, "M1", "Ash"), "12:20").starts_with("M1 unclear")
  expect other.follow(garbled + free_line(good, "M1", "Ash"), "12:20").starts_with("M1 free")
}

test "a crew whose lines are always slow to arrive gets over a garbled one" {
  var feed = Feed.new(:live), contents = two_free()
  _ = feed.follow(contents, "12:00")
  contents.add("M1,busy\n")
  _ = feed.follow(contents, "12:05")
  contents.add(free_line("12:04", "M1", "Ash"))
  expect feed.follow(contents, "12:06") == "M1 unclear, M2 free"
  contents.add(free_line("12:05", "M1", "Ash"))
  expect feed.follow(contents, "12:07") == "M1 free, M2 free"
}

test "a line with no ending can take a crew out of cover, but not put one in" {
  var feed = Feed.new(:live)
  expect feed.follow(two_free() + busy_line("12:05", "M1").trim(), "12:05") == "M1 unclear, M2 free"
  expect feed.problem(0) == Problem { line: 3, reason: "it has no line ending yet" }

  busy = two_free() + busy_line("12:05", "M1")
  expect feed.follow(busy, "12:05") == "M1 busy, M2 free" and feed.problem_count() == 0
  expect feed.follow(busy + free_line("12:06", "M1", "Ash").trim(), "12:06")
    == "M1 unclear, M2 free"
}

test "a file that's edited, replaced or emptied is read again" {
  var feed = Feed.new(:live)
  _ = feed.follow(two_free() + "oops\n", "12:00")
  expect feed.follow(two_free().replace("M1", "M3"), "12:00") == "M2 free, M3 free"
  expect feed.problem_count() == 0 and feed.follow("", "12:00") == ""
}

test "a crew on a call doesn't look free when the file is cut short, or a new one is begun" {
  var feed = Feed.new(:live)
  _ = feed.follow(two_free() + each(busy_line("12:05", "M1"), "M1,busy\n"), "12:05")
  if each(false, true) { _ = feed.follow("", "12:06") }
  stale = each(two_free(), free_line("12:00", "M2", "Dale") + free_line("12:04", "M1", "Ash"))
  expect feed.follow(stale, "12:06") == "M1 unclear, M2 free" and feed.problem_count() == 1
  expect feed.follow(stale + free_line("12:06", "M1", "Ash"), "12:06") == "M1 free, M2 free"
  expect feed.problem_count() == 0
}

// Lines that take M1 out of cover, though they aren't dated after its free line of 12:00.
fn calls_that_are_no_newer() -> List<Text> {
  ["{stamp("12:00")},M1,bussy\n", "{stamp("11:59")},M1 busy\n", busy_line("11:59", "M1")]
}

test "deleting a call that was a problem doesn't free its crew, though it wasn't dated later" {
  var feed = Feed.new(:live)
  _ = feed.follow(two_free(), "12:00")
  expect feed.follow(two_free() + each(calls_that_are_no_newer()), "12:00") == "M1 unclear, M2 free"
  for contents in [two_free(), "# edited\n{two_free()}"] {
    expect feed.follow(contents, "12:01") == "M1 unclear, M2 free" and feed.problem_count() == 1
  }

  // It takes the same lines to free the crew as if the call had stayed.
  contents = "# edited\n{two_free()}{free_line(each("12:00", "12:01"), "M1", "Ash")}"
  expect feed.follow(contents, "12:01") == "M1 free, M2 free" and feed.problem_count() == 0
  expect feed.follow(contents.replace("edited", "again"), "12:02") == "M1 free, M2 free"
}

test "an added call with no usable time is newer than a free line from an earlier file" {
  var feed = Feed.new(:live)
  first_copy = free_line("12:01", "Medic 1", "Ash")
  expect feed.follow(first_copy, "12:00") == "Medic 1 free"
  _ = feed.follow("", "12:00")
  _ = feed.follow(each("Medic 1,busy\n", "Medic 1 busy\n", busy_line("19:00", "Medic 1")), "12:00")
  expect feed.follow(first_copy, "12:00") == "Medic 1 unclear"
}

test "a late free line that was refused is still refused after an edit" {
  var feed = Feed.new(:live)
  above = each("", two_free())
  _ = feed.follow(above, "12:00")
  contents = above + "M1,busy\n" + free_line("12:04", "M1", "Ash")
  expect feed.follow(contents, "12:05").starts_with("M1 unclear")
  expect feed.follow("# day shift\n{contents}", "12:06").starts_with("M1 unclear")
}

test "a line that's mended in place counts" {
  var feed = Feed.new(each(Mode.all))
  contents = two_free() + free_line("12:05", "M1", "Brich")
  _ = feed.follow(two_free(), "12:00")
  expect feed.follow(contents, "12:05") == "M1 unclear, M2 free"
  expect feed.follow(contents.replace("Brich", "Birch"), "12:07") == "M1 free, M2 free"
}

test "a free line that was dated too late doesn't hide a call, even once its time has come" {
  var feed = Feed.new(:live)
  expect feed.follow(free_line("12:30", "M1", "Ash") + busy_line("12:05", "M1"), "12:31")
    == "M1 unclear"
}

test "a call wins a tie, whatever comes between it and the free line" {
  var feed = Feed.new(each(Mode.all))
  between = each(
    "{stamp("12:00")},M1,off\n",
    "{stamp("12:00")},M1,bussy\n",
    free_line("12:00", "M1", "Ash"),
  )
  contents = busy_line("12:00", "M1") + between + free_line("12:00", "m1", "Ash")
  expect feed.follow(contents, "12:00") == "m1 unclear"
  expect feed.problem(0) == Problem { line: 3, reason: ledger.Objection.tied.reason }
}

test "a call wins a tie, though it was dated ahead when it was read" {
  var feed = Feed.new(:live)
  call = busy_line("12:05", "M1")
  _ = feed.follow(two_free() + call, "12:03")
  contents = two_free() + each(call, "") + free_line("12:05", "M1", "Ash")
  expect feed.follow(contents, "12:05") == "M1 unclear, M2 free"
}

test "a tie that comes after a later free line only holds until that line's time" {
  contents =
    busy_line("12:00", "M1") + free_line("12:05", "M1", "Ash") + free_line("12:00", "M1", "Ash")
  var live = Feed.new(:live), replay = Feed.new(:replay)
  expect live.follow(contents, "12:05") == "M1 free" and live.problem(0).line == 3
  expect replay.follow(contents, "12:04") == "M1 unclear" and replay.standings("12:05") == "M1 free"
}

test "a tie doesn't bring back the doubt from an old garbled line" {
  var feed = Feed.new(:live)
  contents = two_free() + "M1,busy\n" + busy_line("12:05", "M1") + free_line("12:05", "M1", "Ash")
  expect feed.follow(contents, "12:20") == "M1 unclear, M2 free"
  expect feed.follow(contents + free_line("12:06", "M1", "Ash"), "12:21") == "M1 free, M2 free"
}

test "a replayed line waits for its time" {
  var feed = Feed.new(:replay)
  contents = two_free() + busy_line("12:10", "M1") + "{stamp("12:20")},M2,bussy\n"
  expect feed.follow(contents, "11:59") == ""
  expect feed.standings("12:09") == "M1 free, M2 free"
  expect feed.standings("12:10") == "M1 busy, M2 free"
  expect feed.standings("12:20") == "M1 busy, M2 unclear"
}

test "in a replay, a line with no ending raises doubts from its own time" {
  var feed = Feed.new(:replay)
  expect feed.follow(two_free() + busy_line("12:10", "M1").trim(), "12:09") == "M1 free, M2 free"
  expect feed.standings("12:10") == "M1 unclear, M2 free"
}

test "an old garbled line that a good one has followed is done with" {
  var feed = Feed.new(:live)
  contents = two_free() + "M1,busy\n" + busy_line("12:05", "M1")
  _ = feed.follow(contents, "12:20")
  expect feed.follow(contents + free_line("12:19", "M1", "Ash"), "12:21") == "M1 free, M2 free"
}

test "in a replay, a call that's out of order counts from its own time" {
  var feed = Feed.new(:replay)
  call =
    each(busy_line("12:05", "M1"), "{stamp("12:05")},M1,bussy\n", busy_line("12:05", "M1").trim())
  expect feed.follow(two_free() + free_line("12:10", "M1", "Ash") + call, "12:04")
    == "M1 free, M2 free"
  expect feed.standings("12:05") == "M1 unclear, M2 free"
  expect feed.standings("12:10") == "M1 unclear, M2 free"
}

type Few = Int where 0 <= it < 3

table Word | label: Str | wins_ties: Bool {
  free     | "free"     | false
  busy     | "busy"     | true
  resting  | "resting"  | true
  off      | "off duty" | false
}

data Line { minute: Few, crew: Few, word: Word }

fn Line.written(self) -> Text {
  (clock, crew) = ("12:0{@minute}", "M{@crew}")
  if @word is :free {
    free_line(clock, crew, "Ash")
  } else {
    "{stamp(clock)},{crew},{@word.name}\n"
  }
}

// Whether the line at `index` says free, below a busy or resting one with the same time.
fn is_tied(lines: [Line], index: Size) -> Bool {
  line = lines[index]
  line.word is :free
    and lines[..index].any(
      above => above.word.wins_ties and above.crew == line.crew and above.minute == line.minute
    )
}

test "however the file arrives, each crew is as its newest line says, unless that's disputed" (
  lines: List<Line>,
  pieces: List<u8>,
  mode: Mode,
) {
  contents = lines.map(line => line.written()).join("")
  var feed = Feed.new(mode), size = 0
  for piece in pieces {
    size = min(size + piece, contents.size)
    _ = feed.follow(contents.bytes[..size], if mode is :live { "12:02" } else { "12:00" })
  }

  expected = [0, 1, 2].filter_map(crew => {
    own = lines.filter(line => line.crew == crew)
    last_minute = try own.map(line => line.minute).max()
    newest = try own.find_last_where(line => line.minute == last_minute)
    if own[newest].word is not :free { return "M{crew} {own[newest].word.label}" }
    is_disputed = is_tied(own, newest) or own[newest..].any(line => line.word is not :free)
    if is_disputed { "M{crew} unclear" } else { "M{crew} free" }
  })

  expect feed.follow(contents, "12:02") == expected.join(", ")
  if lines.map(line => line.minute).is_sorted() {
    tied = List.filled_by(lines.size, index => index).filter(index => is_tied(lines, index))
    listed = List.filled_by(feed.problem_count(), number => feed.problem(number).line)
    expect listed.reversed() == tied.map(index => some(index + 1))
  }
}

test "in a replay, no crew is free in the minute of a call, or of an off line that's its last" (
  lines: List<Line>,
  has_ending: Bool,
) {
  contents = lines.map(line => line.written()).join("")
  var feed = Feed.new(:replay)
  _ = feed.follow(if has_ending { contents[..] } else { contents.trim() }, "11:59")
  for minute in 0..3 {
    standings = feed.standings("12:0{minute}")
    for crew in 0..3 {
      own = lines.filter(line => line.crew == crew and line.minute == minute)
      if own.any(line => line.word.wins_ties) or own.last()?.word == some(:off) {
        expect not standings.contains("M{crew} free")
      }
    }
  }
}

// What happens next to a file of one crew's lines, each in one of three minutes.
type Change = adds(Few, Word) | garbles(Few) | deletes(Few) | waits

test "whatever becomes of the file, no free line undoes a call or a rest with its own time" (
  changes: [Change; 16],
  mode: Mode,
  start: Few,
) {
  // The clock may start so early that some of the lines are dated ahead of it.
  var feed = Feed.new(mode), lines = List<Text>(), now = moment("11:59") + 1m * start
  var ever_written = ""
  land = valley()
  for change in changes {
    match change {
      :adds(minute, word) => lines.push(Line { minute, crew: 1, word }.written())
      :garbles(minute) => lines.push("{stamp("12:0{minute}")},M1,bussy\n")
      :deletes(back) => if back < lines.size { _ = lines.remove(lines.size - 1 - back) }
      :waits => now += 1m
    }

    contents = lines.join("")
    ever_written.add(contents)
    feed.update(contents, land, now)
    known = if mode is :live { ever_written[..] } else { contents[..] }
    for report in feed.advance(now) {
      if report.status is not :free(_) { continue }
      clock = "12:0{(report.at - moment("12:00")) / 1m}"
      expect not ["busy", "resting"].any(word => known.contains("{stamp(clock)},M1,{word}"))
    }
  }
}

// How far ahead of ours a sender's clock is.
table Skew     | lead: Duration {
  slow         | -2m
  exact        | 0s
  near         | 30s
  allowed      | 1m
  fast         | 70s
  faster       | 5m
  at_the_limit | 15m
  over         | 15m + 1s
  next_day     | 24h
}

table Wording | cells: Str {
  free        | "M1,free,Ash,Ash,2027-01-10T20:00Z"
  busy        | "M1,busy"
  off         | "M1,off"
  misspelled  | "M1,bussy"
  swapped     | "busy,M1"
}

// What becomes of the file just before a line is added. If it's `replaced`, that's seen together
// with the line.
type Upset = untouched | emptied | replaced | edited

data Addition { upset: Upset, wording: Wording, skew: Skew, wait: Few }

test "no free line counts once a newer line has been read, unless that was over 15 minutes ahead" (
  additions: [Addition; 8],
) {
  var feed = Feed.new(:live), contents = "", now = moment("12:00"), newest = Moment.epoch()
  land = valley()
  feed.update(contents, land, now)
  for addition in additions {
    now += 20s * addition.wait
    if addition.upset is :emptied | :replaced { contents.clear() }
    if addition.upset is :emptied { feed.update(contents, land, now) }
    if addition.upset is :edited { contents = "# {now}\n{contents}" }
    contents.add("{now + addition.skew.lead},{addition.wording.cells}\n")
    if addition.skew.lead <= 15m { newest = max(newest, now + addition.skew.lead) }
    feed.update(contents, land, now)
    expect feed.advance(now).all(report => report.status is not :free(_) or report.at >= newest)
  }

  // No line holds the crew back for longer than that. A call that was `over` still wins a tie.
  now += 15m + 2s
  contents.add("{now},{Wording.free.cells}\n")
  feed.update(contents, land, now)
  expect feed.advance(now).any(report => report.status is :free(_))
}

type Lag = Int where 0 <= it <= 4
type Cut = Int where 0 <= it <= 60

// What happens to a line on its way to the file.
type Damage = intact | misspelled | undated | postdated | semicolons | cut_off(Cut)

// What a crew said, `lag` minutes before its line was written, which is `wait` after the last one.
data Message { crew: Few, is_free: Bool, damage: Damage, wait: Few, lag: Lag }

data Sent { message: Message, said_at: Moment, is_whole: Bool }

fn Message.written(self, said_at: Moment) -> Text {
  cells = if @is_free { "free,Ash,Ash,{stamp("20:00")}" } else { "busy" }
  match @damage {
    :intact => "{said_at},M{@crew},{cells}\n"
    :misspelled => "{said_at},M{@crew},x{cells}\n"
    :undated => "M{@crew},{cells}\n"
    :postdated => "{said_at + 5h},M{@crew},{cells}\n"
    :semicolons => "{said_at};M{@crew};{cells}\n"
    :cut_off(size) => "{said_at},M{@crew}" + ",{cells}".first_bytes(size)
  }
}

// This goes by when things were really said, which the file may not show.
fn may_be_free(sent: [Sent], crew: Few) -> Bool {
  own = sent.filter(each_sent => each_sent.message.crew == crew)
  last_said = own.map(each_sent => each_sent.said_at).max() else return false
  from = own.find_last_where(each_sent => each_sent.said_at == last_said and each_sent.is_whole)
    else return false
  own[from..].all(each_sent => each_sent.message.is_free and each_sent.is_whole)
}

test "no mix of late, garbled and half-written lines makes a crew look free" (
  messages: [Message; 10],
) {
  var feed = Feed.new(:live), contents = "# a new day\n", now = moment("12:00"), sent = List<Sent>()
  land = valley()
  feed.update(contents, land, now)
  for message in messages {
    now += 1m * message.wait
    said_at = now - 1m * message.lag

    // With nothing between them, two names make a good line for a new crew, such as M0M1.
    is_cut_at_name = sent.last()?.message.damage == some(:cut_off(0))
    if message.damage is :undated and is_cut_at_name { contents.add(",?\n") }
    is_whole = message.damage is :intact and contents.ends_with("\n")
    contents.add(message.written(said_at))
    sent.push(Sent { message, said_at, is_whole })
    feed.update(contents, land, now)

    reports = feed.advance(now)
    for crew in 0..3 {
      is_free = reports.any(report => report.crew == "M{crew}" and report.status is :free(_))
      if is_free { expect may_be_free(sent, crew) }
    }
  }

  // Whatever came before, a prompt good line counts.
  now += 1s
  contents.add("\n{now},M0,free,Ash,Ash,{stamp("20:00")}\n")
  feed.update(contents.into_bytes(), land, now)
  expect feed.advance(now).any(report => report.crew == "M0" and report.status is :free(_))
}

table Callsign | text: Str {
  coded        | "M1"
  spaced       | "Medic 1"
  hyphenated   | "R-1"
  numbered     | "1"
  lettered     | "A"
  accented     | "Équipe Nord"
}

// What stands where a comma should. It's never a line ending, or more of a name.
type Joint = u8 where it != '\n' and not it.is_letter() and not it.is_digit()

fn as_bytes(joint: Joint?) -> List<u8> {
  if joint is some(byte) { [byte] } else { [] }
}

test "whatever is in place of its commas, a line takes just its own crew out, from its own time" (
  crew: Callsign,
  joints: (Joint?, Joint?),
  is_shouted: Bool,
  has_reported: Bool,
) {
  // These have the crew's name in theirs, or have names that are part of the line.
  others = ["M12", "Medic 12", "12", "05", "2027", "B", "Z"]
  everyone = others.map(name => Text(name)) + if has_reported { [Text(crew.text)] } else { [] }
  name = if is_shouted { unicode.upper(crew.text) } else { Text(crew.text) }
  var feed = Feed.new(:live)
  var contents =
    everyone.map(each_name => free_line("12:00", each_name, "Ash")).join("").into_bytes()
  _ = feed.follow(contents, "12:00")

  contents.append(concat([stamp("12:05"), as_bytes(joints.0), name, as_bytes(joints.1), "busy\n"]))
  contents.extend(free_line("12:04", crew.text, "Ash"))
  _ = feed.follow(contents, "12:06")
  out = feed.reports(moment("12:06")).filter(report => report.status is not :free(_))
  expect out.map(report => name_key(report.crew)) == [name_key(crew.text)]
}

// How a call is garbled, by what comes before and after its crew's name.
table Garble    | has_time: Bool | lead: Str | tail: Str {
  misspelled    | true           | ","       | ",bussy"
  comma_missing | true           | ","       | " busy"
  spaced        | true           | " "       | " busy"
  run_together  | true           | ","       | "busy"
  prefixed      | true           | ",unit "  | " busy"
  undated       | false          | ""        | " busy"
}

// A free line, or else a garbled call, which is dated `minutes` after it's written.
type Offset = Int where -3 <= it <= 3
data Note { is_medic: Bool, garble: Garble?, minutes: Offset }

fn Note.crew(self) -> Str {
  if @is_medic { "Medic 1" } else { "M2" }
}

fn Note.written(self, now: Moment) -> Text {
  garble = @garble else return "{@free_at(now)},{@crew()},free,Ash,Ash,{stamp("20:00")}\n"
  time = if garble.has_time { "{now + 1m * @minutes}" } else { "" }
  "{time}{garble.lead}{@crew()}{garble.tail}\n"
}

// A free line is never dated ahead, so it's a good one.
fn Note.free_at(self, now: Moment) -> Moment { now - 1m * @minutes.abs() }

fn Feed.counts(self, free: Note, now: Moment) -> Bool {
  @reports(now).any(
    report => report.crew == free.crew()
      and report.at == free.free_at(now)
      and report.status is :free(_)
  )
}

type Fate = stays | emptied | replaced

test "a bad line holds back just the same free lines, whether or not it stays in the file" (
  at_the_start: [Note; 3],
  later: [(Fate, Note); 8],
) {
  var now = moment("12:00"), whole = at_the_start.map(note => note.written(now - 1m)).join("")
  var contents = copy whole, steady = Feed.new(:live), changing = Feed.new(:live)
  land = valley()
  steady.update(whole, land, now)
  changing.update(contents, land, now)
  for (fate, note) in later {
    now += 30s
    if fate is not :stays { contents.clear() }

    // In a new file, a bad line is dated by another rule, and a line that's been seen before is
    // taken to have been put back. So those are always added.
    line = note.written(now)
    if fate is :emptied or note.garble is not none or whole.contains(line) {
      changing.update(contents, land, now)
    }

    whole.add(line)
    contents.add(line)
    steady.update(whole, land, now)
    changing.update(contents, land, now)
    if note.garble is none {
      expect changing.counts(note, now) == steady.counts(note, now)
    }
  }
}

test "taking the last lines out of a file frees no crew that they had put in doubt" (
  kept: Note,
  removed: [Note; 2],
) {
  (land, now) = (valley(), moment("12:00"))
  contents =
    free_line("11:59", "Medic 1", "Ash") + free_line("12:00", "M2", "Ash") + kept.written(now)
  var feed = Feed.new(:live)
  feed.update(contents, land, now)
  feed.update((contents + removed.map(note => note.written(now)).join("")).into_bytes(), land, now)
  doubted = feed.reports(now).filter(report => report.status is :unclear).map(report => report.crew)
  feed.update(contents, land, now)
  expect feed.reports(now).all(report => report.status is :unclear or not doubted.has(report.crew))
}
