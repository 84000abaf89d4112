// Follows a live status file, whose lines take effect as they're read, and still count against free
// lines once they've gone from it.
import ./bad_lines { Mention }
import ./county { County, name_key }
import ./crews { Report }
import ./dating { Arrival }
import ./events { Event, is_vouched_for, leaves_free }
import ./evidence { Evidence }
import ./reader { Line, Problem, Reader }

pub type Live {
  pub readonly file: Reader = Reader.new(),
  // Whether the file has been read before, so that any more lines are new.
  is_following: Bool = false,
  // What it said before it was last read from the top.
  earlier: Evidence = Evidence.new(),
  gone: ProofOnly<List<Event>> = proof_only([]),
}
  claim @earlier.stands_for(@gone)

pub fn Live.new() -> Live { Live {} }

// All that the file has said since the desk began to follow it.
pub spec fn Live.told(self) -> [Event] { @gone + @file.ledger.history }

// `contents` is the whole file. If it has done anything but grow, it's read again from the top.
pub fn Live.update(edit self, contents: [u8], land: County, now: Moment) {
  // A line that's added is taken to have been written now.
  spec has_grown = contents.starts_with(old @file.seen)
  spec how = if old @is_following and has_grown { Arrival.added(now) } else { Arrival.found(now) }
  claim before Reader.read_next(_, _, _, given) { given == how }
  claim @is_following

  // Every whole line has been read, and what's left only raises doubts.
  claim @file.has_read(contents)
  claim if not contents[@file.seen.size..].trim().is_empty() {
    @file.unfinished == @file.doubts(contents[@file.seen.size..], how)
  }

  // Nothing is forgotten, whatever becomes of the file.
  claim (old self).told().is_prefix_of(@told())
  claim if has_grown {
    (old @file.ledger.history).is_prefix_of(@file.ledger.history)
  }

  if not @file.can_go_on(contents) { @start_again() }
  arrival: Arrival = if @is_following { :added(now) } else { :found(now) }
  while @file.read_next(contents, land, arrival) is some(line) {
    if arrival is :added(_) { @note_added(line, arrival) }
  }

  for key, at in @file.ledger.evidence.last_line { @earlier.meet(key, at) }
  @is_following = true
}

fn Live.start_again(edit self) {
  claim @told() == (old self).told() and @file.seen.is_empty() and not @is_following

  @file.ledger.hand_over(edit @earlier, @gone)
  self = Live { earlier: @earlier, gone: proof_only(@gone + @file.ledger.history) }
}

// A line that's added comes after those that have gone too, which the file's ledger hasn't seen.
fn Live.note_added(edit self, line: Line, arrival: Arrival) {
  claim identical(self, Live { ..old self, earlier: @earlier })

  match line {
    :skipped => {}
    :understood(verdict) => @earlier.reinstate(verdict.report)
    :postdated(named) => @doubt(named, arrival)
    :garbled(text, _) => for named in bad_lines.mentions(text, @earlier.last_line) {
      @doubt(named, arrival)
    }
  }
}

fn Live.doubt(edit self, named: Mention, arrival: Arrival) {
  claim identical(self, Live { ..old self, earlier: @earlier })

  key = name_key(named.name)
  if @earlier.last_line.has(key) { _ = @earlier.doubt(key, @file.ledger.date(named, arrival)) }
}

spec fn Live.is_half_written_about(self, crew: Str) -> Bool {
  @file.unfinished is some(doubts)
    and any doubt in doubts { name_key(doubt.report.crew) == name_key(crew) }
}

// Each crew's newest.
pub fn Live.reports(self) -> List<Report> {
  claim crews.is_one_for_each_crew(result)

  // Rules 7 and 8.
  claim every report in result {
    if report.status is :free(_) {
      is_vouched_for(@file.ledger.history, report) and not @is_half_written_about(report.crew)
    }
  }

  // Nor was any line that may be newer ever in the file.
  claim every report in result {
    if report.status is :free(_) {
      every event in @told() { leaves_free(event, false, report) }
    }
  }

  // Every other report counts.
  claim every _, report in @file.ledger.roster.newest {
    result.has(report) or @is_half_written_about(report.crew) or @is_outdated(report)
  }

  var roster = copy @file.ledger.roster
  if @file.unfinished is some(doubts) {
    for done, doubt in doubts {
      // The crews that have been doubted are unclear, and the rest are as the file has them.
      invariant every key: Text {
        if any before in doubts[..done] { name_key(before.report.crew) == key } {
          roster.newest.get(key)?.status == some(:unclear)
        } else {
          roster.newest.get(key) == @file.ledger.roster.newest.get(key)
        }
      }

      roster.record(doubt.report)
    }
  }

  roster.reports().map(report => if @is_outdated(report) {
    Report { ..report, status: :unclear }
  } else {
    report
  })
}

// Whether `report` says free, but may be older than something that the file once said of its crew.
fn Live.is_outdated(self, report: Report) -> Bool {
  claim if report.status is :free(_) and not result {
    every event in @gone { leaves_free(event, false, report) }
  }

  @earlier.rival(report) is not none
}

// There's one for each free line that's outdated, until its crew has a new line.
pub fn Live.outdated_problems(self) -> List<Problem> {
  @file.ledger.roster.newest.filter_map((_, report) => {
    rival = try @earlier.rival(report)
    reason = "{report.crew} needs a new line: the file had {rival.description} before it changed"
    Problem { line: none, reason }
  })
}
