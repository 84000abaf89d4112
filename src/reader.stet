// Reads the status file from the top, a line at a time, for as long as it only grows.
import ./bad_lines { Mention }
import ./county { County, name_key }
import ./crews { Report, Roster }
import ./dating { Arrival }
import ./events { are_doubts_of, is_believable, is_doubt_of }
import ./ledger { Ledger, Verdict }
import ./status_lines

const byte_order_mark = "\u{feff}"

pub data Problem { line: Int?, reason: Text }

// What a whole line turned out to be. A garbled one has a verdict for each known crew's name in it.
pub type Line = skipped | understood(Verdict) | postdated(Mention) | garbled([u8], List<Verdict>)

pub type Reader {
  // The whole lines that have been read, kept so that an edit to one is noticed.
  pub readonly seen: List<u8> = [],
  line_count: Int = 0,
  pub readonly ledger: Ledger = Ledger.new(),
  // Those of the whole lines, in the file's order.
  pub readonly problems: List<Problem> = [],
  // A last line with no ending may be half written, so it only puts the crews it names in doubt.
  pub readonly unfinished: List<Verdict>? = none,
}
  claim if @unfinished is some(doubts) {
    every doubt in doubts { outranks(doubt.report, @ledger.roster) }
  }

spec fn outranks(doubt: Report, roster: Roster) -> Bool {
  doubt.status is :unclear
    and roster.newest.get(name_key(doubt.crew)) is some(known)
    and doubt.at >= known.at
}

pub fn Reader.new() -> Reader { Reader {} }

// Whether the file is as it was, or has only grown.
pub fn Reader.can_go_on(self, contents: [u8]) -> Bool { contents.starts_with(@seen) }

pub spec fn Reader.has_read(self, contents: [u8]) -> Bool {
  @seen.is_prefix_of(contents) and not contents[@seen.size..].has('\n')
}

// `contents` is the whole file. Is none once there's no whole line left in it.
pub fn Reader.read_next(edit self, contents: [u8], land: County, arrival: Arrival) -> Line? {
  proved require @seen.is_prefix_of(contents)
  claim @seen.is_prefix_of(contents) and (old @ledger.history).is_prefix_of(@ledger.history)
  claim before Reader.read_line(_, _, _, how) { how == arrival }

  // Every whole line has then been read, and what's left only raises doubts.
  claim if result is none {
    @has_read(contents)
      and if not contents[@seen.size..].trim().is_empty() {
        @unfinished == @doubts(contents[@seen.size..], arrival)
      }
  }

  @unfinished = none
  if @seen.is_empty() and contents.starts_with(byte_order_mark) { @seen.extend(byte_order_mark) }
  rest = contents[@seen.size..]
  if rest.find('\n') is some(length) { return @read_line(rest[..length], land, arrival) }

  if arrival is :found(now) { @ledger.keep_doubts_until(now) }
  if not rest.trim().is_empty() { @unfinished = @doubts(rest, arrival) }
  none
}

fn Reader.read_line(edit self, line: [u8], land: County, arrival: Arrival) -> Line {
  proved require not line.has('\n') and @unfinished is none
  claim @unfinished is none and @seen == old @seen + line + ['\n']

  // The ledger is told just what the line says, or else to doubt everything that it names.
  claim (old @ledger.history).is_prefix_of(@ledger.history)
  spec told = (old @ledger.history).size
  claim if status_lines.parse(line, land) returns parsed {
    match parsed {
      none => @ledger.history.size == told
      some(report) if is_believable(report.at, arrival) =>
        @ledger.history[told..] == [:heard(report)]
      some(report) => @ledger.history.size == told + 2
        and is_doubt_of(
          @ledger.history[told],
          Mention { name: report.crew, after: report.at },
          arrival,
        )
        and @ledger.history[told + 1] == :postdated(report)
    }
  } else {
    are_doubts_of(
      @ledger.history[told..],
      bad_lines.mentions(line, (old @ledger.roster).newest),
      arrival,
    )
  }

  @seen.extend(line)
  @seen.push('\n')
  @line_count += 1
  parsed = status_lines.parse(line, land) catch e {
    @note_problem(e.reason)
    @ledger.set_aside(line, arrival)
    names = bad_lines.mentions(line, @ledger.roster.newest)
    return :garbled(line, @ledger.doubt_all(names, arrival))
  }

  report = parsed else return :skipped
  if not arrival.believes(report.at) {
    @note_problem("it's dated in the future")
    @ledger.distrust(report, arrival)
    return :postdated(Mention { name: report.crew, after: report.at })
  }

  verdict = @ledger.hear(report)
  if verdict.objection is some(objection) { @note_problem(objection.reason) }
  :understood(verdict)
}

fn Reader.note_problem(edit self, reason: Str) {
  @problems.push(Problem { line: @line_count, reason })
}

// What a line with no ending counts as, for each known crew that it names.
pub fn Reader.doubts(self, line: [u8], arrival: Arrival) -> List<Verdict> {
  claim every doubt in result { outranks(doubt.report, @ledger.roster) }
  claim every named in bad_lines.mentions(line, @ledger.roster.newest) {
    if @ledger.roster.newest.has(name_key(named.name)) {
      any doubt in result { name_key(doubt.report.crew) == name_key(named.name) }
    }
  }

  bad_lines.mentions(line, @ledger.roster.newest)
    .filter_map(named => @ledger.verdict_on(named, arrival))
}

// This goes away once the file says more.
pub fn Reader.unfinished_problem(self) -> Problem? {
  if @unfinished is none { return none }
  Problem { line: @line_count + 1, reason: "it has no line ending yet" }
}
