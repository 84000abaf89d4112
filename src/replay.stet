// Replays a status file, whose lines take effect when the clock reaches their times.
import ./county { County }
import ./crews { Report, Roster }
import ./ledger { Verdict }
import ./reader { Reader }

pub type Replay {
  pub readonly file: Reader = Reader.new(),
  // The reports whose time has come, and the rest in the file's order.
  played: Roster = Roster.new(),
  waiting: List<Report> = [],
}

pub fn Replay.new() -> Replay { Replay {} }

// `contents` is the whole file. If it has done anything but grow, what it had before is forgotten.
pub fn Replay.update(edit self, contents: [u8], land: County) {
  // Every whole line has been read, and what's left only raises doubts.
  claim @file.has_read(contents)
  claim if not contents[@file.seen.size..].trim().is_empty() {
    @file.unfinished == @file.doubts(contents[@file.seen.size..], :replayed)
  }

  claim if contents.starts_with(old @file.seen) {
    (old @file.ledger.history).is_prefix_of(@file.ledger.history)
  }

  if not @file.can_go_on(contents) { self = Replay {} }
  while @file.read_next(contents, land, :replayed) is some(line) {
    match line {
      :understood(verdict) => schedule(edit @waiting, verdict)
      :garbled(_, verdicts) => for verdict in verdicts { schedule(edit @waiting, verdict) }
      :skipped => {}
      :postdated(_) => panic("no time is ahead of a replay's clock")
    }
  }
}

// A doubt that has been redated to outrank a free line also counts from its own time.
fn schedule(edit reports: List<Report>, verdict: Verdict) {
  if verdict.own_time < verdict.report.at {
    reports.push(Report { ..verdict.report, at: verdict.own_time })
  }

  reports.push(verdict.report)
}

pub spec fn Replay.has_reached(self, now: Moment) -> Bool {
  every report in @waiting { report.at > now }
}

// Lets the reports whose time has come take effect.
pub fn Replay.advance(edit self, now: Moment) {
  claim @has_reached(now) and identical(@file, old @file)

  record_due(edit @played, @waiting, now)
  @waiting.retain(report => report.at > now)
}

fn record_due(edit roster: Roster, reports: [Report], now: Moment) {
  for report in reports {
    if report.at <= now { roster.record(report) }
  }
}

// Each crew's newest.
pub fn Replay.reports(self, now: Moment) -> List<Report> {
  claim crews.is_one_for_each_crew(result)

  var roster = copy @played, unfinished = List<Report>()
  if @file.unfinished is some(doubts) {
    for doubt in doubts { schedule(edit unfinished, doubt) }
  }

  record_due(edit roster, unfinished, now)
  roster.reports()
}
