// Decides what each line of the status file counts as, given the lines above it.
import ./county { name_key }
import ./crews { Report, Roster }

// Why a line that was understood still can't be taken at its word.
pub table Objection | reason: Str {
  // Either this line is late or the free one has the wrong time, and there's no telling which.
  disputed          | "it's dated before an earlier line that says free"
  maybe_late        | "it says free, but may be older than a bad line above it"
}

pub type Ledger {
  pub readonly roster: Roster = Roster.new(),
  // For the key of each name in a bad line, the earliest date that a free line can then have. It
  // may be that of a crew that's yet to report.
  free_from: Map<Text, Moment> = Map(),
  // The latest date of any report.
  latest: Moment = Moment.epoch(),
}

pub fn Ledger.new() -> Ledger { Ledger {} }

pub fn Ledger.objection(self, report: Report) -> Objection? {
  key = name_key(report.crew)
  if report.status is :free(_) {
    if @free_from.get(key) is some(start) and report.at < start { return :maybe_late }
  } else if @roster.newest.get(key) is some(known) {
    if known.status is :free(_) and report.at < known.at { return :disputed }
  }

  none
}

// Takes a line that was understood, and returns the report that it counts as.
pub fn Ledger.hear(edit self, report: Report) -> Report {
  counted = match @objection(report) {
    some(:disputed) => @unclear(report.crew, report.at) else panic("it disputes a known report")
    some(:maybe_late) => Report { ..report, status: :unclear }
    none => report
  }

  @latest = max(@latest, report.at)
  @roster.record(counted)
  counted
}

// What a bad line counts as, if `name` is a known crew's. None of its earlier lines can outrank it.
pub fn Ledger.unclear(self, name: Str, stated: Moment?) -> Report? {
  known = try @roster.newest.get(name_key(name))
  Report { crew: known.crew, at: max(stated else known.at, known.at), status: :unclear }
}

// Takes a name from a bad line, which may have said that the crew is busy. If the line gives no
// time, it's taken to be newer than the lines above it, and as new as `written` if that's known.
pub fn Ledger.doubt(edit self, name: Str, stated: Moment?, written: Moment?) -> Report? {
  key = name_key(name)
  var start = stated else max(@latest, written else @latest)

  // Sending the last line again doesn't make it news.
  if stated is none and @roster.newest.get(key) is some(known) {
    start = max(start, known.at + 1ms)
  }

  @free_from[key] = max(start, @free_from.get(key) else start)
  counted = try @unclear(name, stated)
  @roster.record(counted)
  counted
}

// A bad line that no good one has followed may have been written as late as `now`.
pub fn Ledger.keep_doubts_until(edit self, now: Moment) {
  for key, edit start in @free_from {
    if @roster.newest.get(key)?.status is none | some(:unclear) { start = max(start, now) }
  }
}
