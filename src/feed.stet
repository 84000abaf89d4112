// Follows the contents of the status file as it grows.
import ./county { County }
import ./crews { Report, Roster }
import ./status_lines

const byte_order_mark = "\u{feff}"

// A live line takes effect as it's read, and a replayed one when the clock reaches its time.
pub type Mode = live | replay

pub data Problem { line: Int, reason: Text }

pub type Feed {
  pub readonly mode: Mode,
  // The whole lines that have been read, kept so that an edit to one is noticed.
  seen: List<u8> = [],
  line_count: Int = 0,
  // The newest reports in the file, whether or not they've taken effect.
  in_file: Roster = Roster.new(),
  in_effect: Roster = Roster.new(),
  waiting: List<Report> = [],
  bad_lines: List<Problem> = [],
  // A last line with no ending may be half written, so it only puts the crews it names in doubt.
  unfinished: List<Report>? = none,
}

pub fn Feed.new(mode: Mode) -> Feed { Feed { mode } }

// `contents` is the whole file. If it has done anything but grow, it's read again from the top.
pub fn Feed.update(edit self, take contents: List<u8>, land: County, now: Moment) {
  if not contents.starts_with(@seen) { self = Feed.new(@mode) }

  var start = @seen.size
  if start == 0 and contents.starts_with(byte_order_mark) { start = byte_order_mark.size }
  while contents[start..].find('\n') is some(length) {
    @read_line(contents[start..start + length], land, now)
    start += length + 1
  }

  rest = contents[start..]
  @unfinished = if rest.trim().is_empty() { none } else { @doubts(rest, now) }
  contents.truncate(start)
  @seen = contents
}

fn Feed.read_line(edit self, line: [u8], land: County, now: Moment) {
  @line_count += 1
  parsed = status_lines.parse(line, land) catch e { return @reject(line, e.reason, now) }
  report = parsed else return

  // If this were kept, it would outrank every true report until its time came.
  if @is_premature(report.at, now) { return @reject(line, "it's dated in the future", now) }
  if @is_disputed(report) {
    return @reject(line, "it's dated before an earlier line that says free", now)
  }

  @accept(report, now)
}

fn Feed.is_premature(self, at: Moment, now: Moment) -> Bool {
  @mode is :live and at - now > crews.max_clock_skew
}

// Either this line is late or the free one has the wrong time, and there's no telling which.
fn Feed.is_disputed(self, report: Report) -> Bool {
  known = @in_file.newest.get(county.name_key(report.crew)) else return false
  known.status is :free(_) and report.status is not :free(_) and report.at < known.at
}

fn Feed.is_due(self, report: Report, now: Moment) -> Bool { @mode is :live or report.at <= now }

fn Feed.accept(edit self, report: Report, now: Moment) {
  @in_file.record(report)

  // Reports with the same time have to take effect in the file's order.
  if @waiting.is_empty() and @is_due(report, now) {
    @in_effect.record(report)
  } else {
    @waiting.push(report)
  }
}

fn Feed.reject(edit self, line: [u8], reason: Str, now: Moment) {
  @bad_lines.push(Problem { line: @line_count, reason })
  for doubt in @doubts(line, now) { @accept(doubt, now) }
}

// A line that can't be understood may have said that a crew is busy. So each crew that it names is
// unclear, as of a time that none of the crew's earlier lines can outrank.
fn Feed.doubts(self, line: [u8], now: Moment) -> List<Report> {
  var found = List<Report>()
  for mention in status_lines.mentions(line) {
    known = @in_file.newest.get(county.name_key(mention.name)) else continue
    at = if mention.at is some(time) and not @is_premature(time, now) {
      max(time, known.at)
    } else {
      known.at
    }

    found.push(Report { crew: known.crew, at, status: :unclear })
  }

  found
}

// Lets the reports whose time has come take effect, and returns each crew's newest.
pub fn Feed.advance(edit self, now: Moment) -> List<Report> {
  for report in @waiting {
    if report.at <= now { @in_effect.record(report) }
  }

  @waiting.retain(report => report.at > now)

  var roster = copy @in_effect
  if @unfinished is some(doubts) {
    for doubt in doubts {
      if @is_due(doubt, now) { roster.record(doubt) }
    }
  }

  roster.reports()
}

pub fn Feed.problem_count(self) -> Size { @bad_lines.size + Int(@unfinished is not none) }

// The newest problem is number 0.
pub fn Feed.problem(self, number: Size) -> Problem {
  require number < @problem_count()

  @bad_lines.get(@problem_count() - 1 - number)
    else Problem { line: @line_count + 1, reason: "it has no line ending yet" }
}
