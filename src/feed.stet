// Follows the contents of the status file as it grows.
import ./bad_lines { Mention }
import ./county { County, name_key }
import ./crews { Report, Roster }
import ./dating { Arrival }
import ./events { Event, are_doubts_of, is_believable, is_doubt_of }
import ./evidence { Evidence }
import ./ledger { Ledger, Verdict }
import ./status_lines

const byte_order_mark = "\u{feff}"

// A live line takes effect as it's read, and a replayed one when the clock reaches its time.
pub type Mode = live | replay

pub data Problem { line: Int?, reason: Text }

pub type Feed {
  pub readonly mode: Mode,
  // The whole lines that have been read, kept so that an edit to one is noticed.
  seen: List<u8> = [],
  line_count: Int = 0,
  // Whether the file has been read before, so that any more lines are new.
  is_following: Bool = false,
  in_file: Ledger = Ledger.new(),
  // What a live file said before it was last read from the top.
  earlier: Evidence = Evidence.new(),
  gone: ProofOnly<List<Event>> = proof_only([]),
  // In a replay, the reports whose time has come, and the rest in the file's order.
  replayed: Roster = Roster.new(),
  waiting: List<Report> = [],
  bad_lines: List<Problem> = [],
  // A last line with no ending may be half written, so it only puts the crews it names in doubt.
  unfinished: List<Report>? = none,
  // In a replay, those doubts also hold from that line's own time.
  backdated: List<Report> = [],
}
  claim if @unfinished is some(doubts) {
    every doubt in doubts { outranks(doubt, @in_file.roster) }
  }

  claim @earlier.calls.are_those_of(@gone)
    and every event in @gone { @earlier.outdates_before(event) }

spec fn outranks(doubt: Report, roster: Roster) -> Bool {
  doubt.status is :unclear
    and roster.newest.get(name_key(doubt.crew)) is some(known)
    and doubt.at >= known.at
}

pub fn Feed.new(mode: Mode) -> Feed { Feed { mode } }

// All that the file has said since the desk began to follow it.
pub spec fn Feed.told(self) -> [Event] { @gone + @in_file.history }

pub spec fn Feed.has_read(self, contents: [u8]) -> Bool {
  @seen.is_prefix_of(contents) and not contents[@seen.size..].has('\n')
}

// `contents` is the whole file. If it has done anything but grow, it's read again from the top.
pub fn Feed.update(edit self, contents: [u8], land: County, now: Moment) {
  claim @mode == old @mode and @is_following

  // Every whole line has been read, and what's left only raises doubts.
  claim @has_read(contents)
  claim if not contents[@seen.size..].trim().is_empty() {
    @unfinished
      == @doubts(contents[@seen.size..], if @mode is :live { :found(now) } else { :replayed })
  }

  // Nothing is forgotten while the file only grows, or whatever becomes of a live one.
  claim if @mode is :live { (old self).told().is_prefix_of(@told()) }
  claim if contents.starts_with(old @seen) { (old @in_file.history).is_prefix_of(@in_file.history) }

  // A line that's added to a live file is taken to have been written now.
  claim before Feed.read_line(_, _, _, how) {
    if old @mode is :replay {
      how is :replayed
    } else if old @is_following and contents.starts_with(old @seen) {
      how == :added(now)
    } else {
      how == :found(now)
    }
  }

  if not contents.starts_with(@seen) { @start_again() }
  @unfinished = none

  arrival: Arrival = match @mode {
    :live => if @is_following { :added(now) } else { :found(now) }
    :replay => :replayed
  }

  @is_following = true
  if @seen.is_empty() and contents.starts_with(byte_order_mark) { @seen.extend(byte_order_mark) }
  while contents[@seen.size..].find('\n') is some(length) {
    invariant @seen.is_prefix_of(contents)

    @read_line(contents[@seen.size..@seen.size + length], land, arrival)
  }

  if arrival is :found(_) { @in_file.keep_doubts_until(now) }
  for key, at in @in_file.evidence.last_line { @earlier.meet(key, at) }

  rest = contents[@seen.size..]
  @unfinished = if rest.trim().is_empty() { none } else { @doubts(rest, arrival) }
  @backdated = if @mode is :live { [] } else { @doubts_as_dated(rest) }
}

fn Feed.start_again(edit self) {
  if @mode is :live {
    @in_file.hand_over(edit @earlier)
    @gone = proof_only(@gone + @in_file.history)
  }

  self = Feed { mode: @mode, earlier: @earlier, gone: @gone }
}

fn Feed.read_line(edit self, line: [u8], land: County, arrival: Arrival) {
  proved require not line.has('\n') and @unfinished is none
  claim @mode == old @mode and @unfinished is none and @seen == old @seen + line + ['\n']

  // The ledger is told just what the line says, or else to doubt everything that it names.
  claim (old @in_file.history).is_prefix_of(@in_file.history)
  spec told = (old @in_file.history).size
  claim if status_lines.parse(line, land) returns parsed {
    match parsed {
      none => @in_file.history.size == told
      some(report) if is_believable(report.at, arrival) =>
        @in_file.history[told..] == [:heard(report)]
      some(report) => @in_file.history.size == told + 2
        and is_doubt_of(
          @in_file.history[told],
          Mention { name: report.crew, after: report.at },
          arrival,
        )
        and @in_file.history[told + 1] == :postdated(report)
    }
  } else {
    are_doubts_of(
      @in_file.history[told..],
      bad_lines.mentions(line, (old @in_file.roster).newest),
      arrival,
    )
  }

  @seen.extend(line)
  @seen.push('\n')
  @line_count += 1
  parsed = status_lines.parse(line, land) catch e {
    @in_file.set_aside(line, arrival)
    if arrival is :added(_) {
      for named in bad_lines.mentions(line, @earlier.last_line) { @doubt_earlier(named, arrival) }
    }

    return @reject(e.reason, bad_lines.mentions(line, @in_file.roster.newest), arrival)
  }

  report = parsed else return
  if not arrival.believes(report.at) {
    @note_problem("it's dated in the future")
    named = Mention { name: report.crew, after: report.at }
    if arrival is :added(_) { @doubt_earlier(named, arrival) }

    return @in_file.distrust(report, arrival)
  }

  if arrival is :added(_) { @earlier.reinstate(report) }
  verdict = @in_file.hear(report)
  if verdict.objection is some(objection) { @note_problem(objection.reason) }
  @queue_for_replay(verdict)
}

// An added line with no time is newer than all its crew's lines, even those that have gone.
fn Feed.doubt_earlier(edit self, named: Mention, arrival: Arrival) {
  key = name_key(named.name)
  if @earlier.last_line.has(key) { _ = @earlier.doubt(key, @in_file.date(named, arrival)) }
}

fn Feed.reject(edit self, reason: Str, names: [Mention], arrival: Arrival) {
  proved require @unfinished is none
  claim @mode == old @mode and @unfinished is none and @seen == old @seen
  claim (old @in_file.history).is_prefix_of(@in_file.history)
  claim are_doubts_of(@in_file.history[(old @in_file.history).size..], names, arrival)

  @note_problem(reason)
  for named in names {
    if @in_file.doubt(named, arrival) is some(verdict) { @queue_for_replay(verdict) }
  }
}

fn Feed.note_problem(edit self, reason: Str) {
  @bad_lines.push(Problem { line: @line_count, reason })
}

// A doubt that has been redated to outrank a free line also holds from its own time.
fn Feed.queue_for_replay(edit self, verdict: Verdict) {
  if @mode is :live { return }
  (counted, own_time) = (verdict.report, verdict.own_time)
  if own_time < counted.at { @waiting.push(Report { ..counted, at: own_time }) }
  @waiting.push(counted)
}

fn Feed.doubts(self, line: [u8], arrival: Arrival) -> List<Report> {
  claim every doubt in result { outranks(doubt, @in_file.roster) }
  claim every mention in bad_lines.mentions(line, @in_file.roster.newest) {
    if @in_file.roster.newest.has(name_key(mention.name)) {
      any doubt in result { name_key(doubt.crew) == name_key(mention.name) }
    }
  }

  bad_lines.mentions(line, @in_file.roster.newest)
    .filter_map(mention => @in_file.verdict_on(mention, arrival)?.report)
}

fn Feed.doubts_as_dated(self, line: [u8]) -> List<Report> {
  bad_lines.mentions(line, @in_file.roster.newest).filter_map(mention => {
    Report { ..(try @in_file.verdict_on(mention, :replayed)).report, at: try mention.at() }
  })
}

// Lets the reports whose time has come take effect, and returns each crew's newest.
pub fn Feed.advance(edit self, now: Moment) -> List<Report> {
  claim result == @reports(now) and @has_reached(now)

  for report in @waiting {
    if report.at <= now { @replayed.record(report) }
  }

  @waiting.retain(report => report.at > now)
  @reports(now)
}

pub spec fn Feed.has_reached(self, now: Moment) -> Bool {
  every report in @waiting { report.at > now }
}

spec fn Feed.is_half_written_about(self, crew: Str) -> Bool {
  @unfinished is some(doubts) and any doubt in doubts { name_key(doubt.crew) == name_key(crew) }
}

fn Feed.replayed_until(self, now: Moment) -> Roster {
  var roster = copy @replayed
  for doubt in @backdated {
    if doubt.at <= now { roster.record(doubt) }
  }

  roster
}

pub fn Feed.reports(self, now: Moment) -> List<Report> {
  claim crews.is_one_for_each_crew(result)

  // Rules 7 and 8, for a live file.
  claim if @mode is :live {
    every report in result {
      if report.status is :free(_) {
        events.is_vouched_for(@in_file.history, report) and not @is_half_written_about(report.crew)
      }
    }
  }

  // Nor was any line that may be newer ever in the file.
  claim if @mode is :live {
    every report in result {
      if report.status is :free(_) {
        every event in @told() { events.leaves_free(event, false, report) }
      }
    }
  }

  // No other report is held back.
  claim if @mode is :live {
    every _, report in @in_file.roster.newest {
      result.has(report)
        or @is_half_written_about(report.crew)
        or @earlier.rival(report) is not none
    }
  }

  var roster = if @mode is :live { copy @in_file.roster } else { @replayed_until(now) }
  if @unfinished is some(doubts) {
    for done, doubt in doubts {
      // The crews that have been doubted are unclear, and the rest are as the file has them.
      invariant if @mode is :live {
        every key: Text {
          if any earlier in doubts[..done] { name_key(earlier.crew) == key } {
            roster.newest.get(key)?.status == some(:unclear)
          } else {
            roster.newest.get(key) == @in_file.roster.newest.get(key)
          }
        }
      }

      if @mode is :live or doubt.at <= now { roster.record(doubt) }
    }
  }

  roster.reports().map(report => if @earlier.rival(report) is not none {
    Report { ..report, status: :unclear }
  } else {
    report
  })
}

// The problems that go away once the file says more.
fn Feed.passing_problems(self) -> List<Problem> {
  var found = List<Problem>()
  if @unfinished is not none {
    found.push(Problem { line: @line_count + 1, reason: "it has no line ending yet" })
  }

  for _, report in @in_file.roster.newest {
    if @earlier.rival(report) is some(rival) {
      reason = "{report.crew} needs a new line: the file had {rival.description} before it changed"
      found.push(Problem { line: none, reason })
    }
  }

  found
}

pub fn Feed.problem_count(self) -> Size { @bad_lines.size + @passing_problems().size }

// The passing problems come first, and then the bad lines from the newest back.
pub fn Feed.problem(self, number: Size) -> Problem {
  require number < @problem_count()

  @passing_problems().get(number) else @bad_lines[@problem_count() - 1 - number]
}
