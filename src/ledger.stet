// Decides what each line of the status file counts as, given the lines above it.
import ./bad_lines { Mention }
import ./county { name_key }
import ./crews { Report, Roster }
import ./dating { Arrival, Date }
import ./events {
  Event, are_doubts_of, is_believable, is_call, is_doubt_of, is_vouched_for, leaves_free,
}
import ./evidence { Evidence }

// Why a line that was understood still can't be taken at its word.
pub table Objection | reason: Str {
  // Either this line is late or the free one has the wrong time, and there's no telling which.
  disputed          | "it's dated before an earlier line that says free"
  maybe_late        | "it says free, but may be older than a bad line above it"
  tied              | "it says free, but a busy or resting line has the same time"
}

// The report that a line counts as, for one crew. That's dated after the line's `own_time` if it
// has to outrank the crew's lines above it.
pub data Verdict { report: Report, own_time: Moment, objection: Objection? = none }

pub type Ledger {
  pub readonly roster: Roster = Roster.new(),
  pub readonly evidence: Evidence = Evidence.new(),
  // The newest free line of each crew that was taken at its word, whatever has come since. If
  // the crew is unclear when the file goes, a problem below that line had overruled it.
  trusted: Roster = Roster.new(),
  // The latest time of any good line.
  latest: Moment = Moment.epoch(),
  pub readonly history: ProofOnly<List<Event>> = proof_only([]),
}
  claim every _, report in @roster.newest {
    if report.status is :free(_) { is_vouched_for(@history, report) }
  }

  claim every event in @history { is_remembered(event, @roster, @evidence.free_from) }
  claim @evidence.calls.are_those_of(@history) and @evidence.overruled.is_empty()
  claim every key: Text { @evidence.last_line.get(key) == @roster.newest.get(key)?.at }
  claim every event in @history {
    if event is :heard(report) { report.at <= @latest }
  }

// Whether the ledger still knows enough of `event` to tell that a line is older.
spec fn is_remembered(event: Event, roster: Roster, free_from: Map<Text, Moment>) -> Bool {
  match event {
    :heard(report) =>
      roster.newest.get(name_key(report.crew)) is some(known) and known.at >= report.at
    :doubted(name, until) => free_from.get(name_key(name)) is some(start) and start >= until
    :postdated(_) => true
  }
}

pub fn Ledger.new() -> Ledger { Ledger {} }

// Takes a line that was understood.
pub fn Ledger.hear(edit self, report: Report) -> Verdict {
  claim @history == old @history + [:heard(report)]

  // A line that's no older than the crew's last, or than a bad one that named it, is believed,
  // unless it says free at the time of a call. Only a crew's first line turns up more bad ones.
  spec key = name_key(report.crew)
  claim if ((old @roster).newest.get(key)?.at else report.at) <= report.at
      and (@evidence.free_from.get(key) else report.at) <= report.at
      and not (report.status is :free(_)
        and (old @history).any(event => is_call(event, key, report.at))) {
    @roster.newest.get(key) == report
  }

  claim if (old @roster).newest.has(key) { @evidence.free_from == old @evidence.free_from }

  @evidence.meet(name_key(report.crew), report.at)
  verdict = judge(report, @roster, @evidence)

  // If it becomes its crew's report and says free, no line above is against it.
  prove if verdict.report.status is :free(_)
      and (@roster.newest.get(key)?.at else report.at) <= report.at {
    every event in @history { leaves_free(event, false, report) }
  }

  @evidence.note_call(report)
  proof evidence.noting_keeps_up(old @evidence.calls, @evidence.calls, @history, :heard(report))
  @latest = max(@latest, report.at)
  @roster.record(verdict.report)
  @history = proof_only(@history + [:heard(report)])
  if verdict.report.status is :free(_) { @trusted.record(verdict.report) }
  verdict
}

fn judge(report: Report, roster: Roster, above: Evidence) -> Verdict {
  claim name_key(result.report.crew) == name_key(report.crew)
  claim if result.report.status is :free(_) { result.report == report }

  if report.status is not :free(_)
      and roster.newest.get(name_key(report.crew)) is some(known)
      and known.status is :free(_)
      and report.at < known.at {
    return Verdict { ..unclear(known, report.at), objection: :disputed }
  }

  own_time = report.at
  match above.rival(report) {
    some(:later | :below) => Verdict {
      report: Report { ..report, status: :unclear },
      own_time,
      objection: :maybe_late,
    }
    some(:tied) => Verdict {
      report: Report { ..report, status: :tied },
      own_time,
      objection: :tied,
    }
    none => Verdict { report, own_time }
  }
}

// A problem makes its crew unclear, and the crew's `known` report can't outrank it.
fn unclear(known: Report, at: Moment?) -> Verdict {
  own_time = at else known.at
  Verdict {
    report: Report { crew: known.crew, at: max(own_time, known.at), status: :unclear },
    own_time,
  }
}

// What a bad line counts as, if the name in it is a known crew's.
pub fn Ledger.verdict_on(self, named: Mention, arrival: Arrival) -> Verdict? {
  known = try @roster.newest.get(name_key(named.name))
  unclear(known, arrival.own_time(named.at()))
}

// The date of a bad line that comes next in the file, for one name in it.
pub fn Ledger.date(self, named: Mention, arrival: Arrival) -> Date { arrival.date(named, @latest) }

// Takes a name from a bad line, which may have said that the crew is busy.
fn Ledger.doubt(edit self, named: Mention, arrival: Arrival) -> Verdict? {
  claim @history.size == (old @history).size + 1 and (old @history).is_prefix_of(@history)
  claim @history.last() is some(event) and is_doubt_of(event, named, arrival)

  // With no time of its own, it's as new as the good lines above it, and newer than its crew's.
  claim if not (named.at() is some(at) and is_believable(at, arrival)) {
    @history.last() is some(:doubted(_, until)) and every event in old @history {
      if event is :heard(report) {
        until >= report.at
          and (name_key(report.crew) != name_key(named.name) or until >= report.at + 1ms)
      }
    }
  }

  (key, date) = (name_key(named.name), @date(named, arrival))
  verdict = @roster.newest.get(key).map(known => unclear(known, arrival.own_time(named.at())))
  start = @evidence.doubt(key, date)
  if verdict is some(found) { @roster.record(found.report) }
  @history = proof_only(@history + [:doubted(named.name, start)])
  verdict
}

// Takes all the names from a bad line, and returns the verdicts for those that are known crews'.
pub fn Ledger.doubt_all(edit self, names: [Mention], arrival: Arrival) -> List<Verdict> {
  claim (old @history).is_prefix_of(@history)
  claim are_doubts_of(@history[(old @history).size..], names, arrival)

  var verdicts = List<Verdict>()
  for named in names {
    if @doubt(named, arrival) is some(verdict) { verdicts.push(verdict) }
  }

  verdicts
}

// Takes a line that's dated too far ahead. It only raises a doubt, but if it's a call, its sender
// may yet repeat a free line with the same time.
pub fn Ledger.distrust(edit self, report: Report, arrival: Arrival) {
  _ = @doubt(Mention { name: report.crew, after: report.at }, arrival)
  spec before = @evidence.calls
  @evidence.note_call(report)

  // Without this step, the proof needs the longer search.
  proof evidence.noting_keeps_up(before, @evidence.calls, @history, :postdated(report))
  @history = proof_only(@history + [:postdated(report)])
}

// Takes a whole bad line, which may name a crew that's yet to report.
pub fn Ledger.set_aside(edit self, line: [u8], arrival: Arrival) {
  claim @history == old @history and identical(@roster, old @roster)

  @evidence.set_aside(line, arrival, @latest)
}

// A bad line that no good one has followed may have been written as late as `now`.
pub fn Ledger.keep_doubts_until(edit self, now: Moment) {
  claim @history == old @history

  @evidence.keep_doubts_until(now, @roster)
}

// Adds what these lines have said to the evidence of `earlier` files, once they've gone too.
pub fn Ledger.hand_over(self, edit earlier: Evidence, gone: ProofOnly<List<Event>>) {
  proved require earlier.stands_for(gone)
  claim earlier.stands_for(gone + @history)

  earlier.absorb(@evidence)
  proof evidence.joining_keeps_up(earlier.calls, old earlier.calls, @evidence.calls, gone, @history)
  prove every event in @history { evidence.is_reached(event, earlier.free_from) }

  for key, free in @trusted.newest {
    if @roster.newest.get(key)?.status is some(:unclear) { earlier.overrule(free) }
  }
}
