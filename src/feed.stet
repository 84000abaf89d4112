// Follows the contents of the status file as it grows.
import ./county { County }
import ./crews { Report, Roster }
import ./ledger { Ledger }
import ./status_lines { Mention }

const byte_order_mark = "\u{feff}"

// A live line takes effect as it's read, and a replayed one when the clock reaches its time.
pub type Mode = live | replay

pub data Problem { line: Int, reason: Text }

pub type Feed {
  pub readonly mode: Mode,
  // The whole lines that have been read, kept so that an edit to one is noticed.
  seen: List<u8> = [],
  line_count: Int = 0,
  in_file: Ledger = Ledger.new(),
  // In a replay, the reports whose time has come, and the rest in the file's order.
  replayed: Roster = Roster.new(),
  waiting: List<Report> = [],
  bad_lines: List<Problem> = [],
  // A last line with no ending may be half written, so it only puts the crews it names in doubt.
  unfinished: List<Report>? = none,
}

pub fn Feed.new(mode: Mode) -> Feed { Feed { mode } }

// `contents` is the whole file. If it has done anything but grow, it's read again from the top.
pub fn Feed.update(edit self, take contents: List<u8>, land: County, now: Moment) {
  if not contents.starts_with(@seen) { self = Feed.new(@mode) }

  // An added line is read as soon as it's written, but those that were there already may be old.
  written: Moment? = if @mode is :live and not @seen.is_empty() { now } else { none }
  var start = @seen.size
  if start == 0 and contents.starts_with(byte_order_mark) { start = byte_order_mark.size }
  while contents[start..].find('\n') is some(length) {
    @read_line(contents[start..start + length], land, now, written)
    start += length + 1
  }

  if @mode is :live and written is none { @in_file.keep_doubts_until(now) }

  rest = contents[start..]
  @unfinished = if rest.trim().is_empty() { none } else { @doubts(rest, now) }
  contents.truncate(start)
  @seen = contents
}

fn Feed.read_line(edit self, line: [u8], land: County, now: Moment, written: Moment?) {
  @line_count += 1
  parsed = status_lines.parse(line, land) catch e {
    return @reject(e.reason, status_lines.mentions(line), now, written)
  }

  report = parsed else return

  // If this were kept, it would outrank every true report until its time came.
  if @is_premature(report.at, now) {
    return @reject(
      "it's dated in the future",
      [Mention { name: report.crew, at: none }],
      now,
      written,
    )
  }

  if @in_file.objection(report) is some(objection) { @note_problem(objection.reason) }
  @queue_for_replay(@in_file.hear(report), report.at)
}

fn Feed.is_premature(self, at: Moment, now: Moment) -> Bool {
  @mode is :live and at - now > crews.max_clock_skew
}

fn Feed.stated_time(self, mention: Mention, now: Moment) -> Moment? {
  at = try mention.at
  if @is_premature(at, now) { none } else { at }
}

fn Feed.note_problem(edit self, reason: Str) {
  @bad_lines.push(Problem { line: @line_count, reason })
}

fn Feed.reject(edit self, reason: Str, named: [Mention], now: Moment, written: Moment?) {
  @note_problem(reason)
  for mention in named {
    stated = @stated_time(mention, now)
    counted = @in_file.doubt(mention.name, stated, written) else continue
    @queue_for_replay(counted, stated else counted.at)
  }
}

// A doubt that has been redated to outrank a free line also holds from its own `stated` time.
fn Feed.queue_for_replay(edit self, counted: Report, stated: Moment) {
  if @mode is :live { return }
  if stated < counted.at { @waiting.push(Report { ..counted, at: stated }) }
  @waiting.push(counted)
}

fn Feed.doubts(self, line: [u8], now: Moment) -> List<Report> {
  status_lines.mentions(line)
    .filter_map(mention => @in_file.unclear(mention.name, @stated_time(mention, now)))
}

// Lets the reports whose time has come take effect, and returns each crew's newest.
pub fn Feed.advance(edit self, now: Moment) -> List<Report> {
  for report in @waiting {
    if report.at <= now { @replayed.record(report) }
  }

  @waiting.retain(report => report.at > now)

  var roster = if @mode is :live { copy @in_file.roster } else { copy @replayed }
  if @unfinished is some(doubts) {
    for doubt in doubts {
      if @mode is :live or doubt.at <= now { roster.record(doubt) }
    }
  }

  roster.reports()
}

pub fn Feed.problem_count(self) -> Size { @bad_lines.size + Int(@unfinished is not none) }

// The newest problem is number 0.
pub fn Feed.problem(self, number: Size) -> Problem {
  require number < @problem_count()

  @bad_lines.get(@problem_count() - 1 - number)
    else Problem { line: @line_count + 1, reason: "it has no line ending yet" }
}
