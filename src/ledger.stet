// Decides what each line of the status file counts as, given the lines above it.
import ./bad_lines { Mention }
import ./county { name_key }
import ./crews { Report, Roster }
import ./dating { Arrival, Date, Garbled }

// Why a line that was understood still can't be taken at its word.
pub table Objection | reason: Str {
  // Either this line is late or the free one has the wrong time, and there's no telling which.
  disputed          | "it's dated before an earlier line that says free"
  maybe_late        | "it says free, but may be older than a bad line above it"
  tied              | "it says free, but a busy or resting line has the same time"
}

// What the ledger has been told of a crew. `doubted` is a bad line that has `name` in it, and that
// may have been written as late as `until`. `postdated` is a line that was dated too far ahead.
pub type Event = heard(Report) | doubted(name: Text, until: Moment) | postdated(Report)

// Whether `other` says that the crew is busy or resting, at just the time of the `free` line.
spec fn is_tied_with(other: Report, free: Report) -> Bool {
  other.status is :busy | :resting
    and name_key(other.crew) == name_key(free.crew)
    and other.at == free.at
}

// Whether `event` leaves a free line standing. `is_below` says that it came after that line.
pub spec fn leaves_free(event: Event, is_below: Bool, free: Report) -> Bool {
  match event {
    :heard(other) => name_key(other.crew) != name_key(free.crew)
      or (other.at <= free.at
        and not is_tied_with(other, free)
        and (not is_below or other.status is :free(_)))
    :doubted(name, until) =>
      name_key(name) != name_key(free.crew) or (until <= free.at and not is_below)
    :postdated(other) => not is_tied_with(other, free)
  }
}

// Rules 7 and 8. A good line said just this, and it wasn't late: no line about the crew may be
// newer. Nor has any line since then been bad, or said that the crew isn't free.
pub spec fn is_vouched_for(history: [Event], free: Report) -> Bool {
  any own in 0..history.size {
    history[own] == :heard(free)
      and every other in 0..history.size { leaves_free(history[other], other > own, free) }
  }
}

// Whether the ledger still knows enough of `event` to tell that a line is older.
spec fn is_remembered(event: Event, roster: Roster, free_from: Map<Text, Moment>) -> Bool {
  match event {
    :heard(report) =>
      roster.newest.get(name_key(report.crew)) is some(known) and known.at >= report.at
    :doubted(name, until) => free_from.get(name_key(name)) is some(start) and start >= until
    :postdated(_) => true
  }
}

// When each crew was said to be busy or resting. The newest such time isn't enough, since a replay
// goes through them all.
type Calls { times: Set<(Text, Moment)> = Set() }

spec fn is_call(event: Event, key: Str, at: Moment) -> Bool {
  event is :heard(report) | :postdated(report)
    and report.status is :busy | :resting
    and name_key(report.crew) == key
    and report.at == at
}

spec fn Calls.are_those_of(self, history: [Event]) -> Bool {
  opaque
  every key: Text, at: Moment {
    @times.has((key, at)) == history.any(event => is_call(event, key, at))
  }
}

proof fn noting_keeps_up(before: Calls, after: Calls, history: [Event], event: Event) {
  require before.are_those_of(history)
  require every key: Text, at: Moment {
    after.times.has((key, at)) == (before.times.has((key, at)) or is_call(event, key, at))
  }

  claim after.are_those_of(history + [event])
}

fn Calls.note(edit self, report: Report) {
  if report.status is :busy | :resting { @times.put((name_key(report.crew), report.at)) }
}

fn Calls.has_time_of(self, report: Report) -> Bool {
  @times.has((name_key(report.crew), report.at))
}

pub type Ledger {
  pub readonly roster: Roster = Roster.new(),
  // For the key of each name in a bad line, the earliest date that a free line can then have. It
  // may be that of a crew that's yet to report.
  free_from: Map<Text, Moment> = Map(),
  calls: Calls = Calls {},
  // Each crew's newest free line that was taken at its word.
  last_free: Roster = Roster.new(),
  // Kept to be searched for the name of each crew, when it first reports.
  garbled: Garbled = Garbled.new(),
  // The latest date of any report.
  latest: Moment = Moment.epoch(),
  pub readonly history: ProofOnly<List<Event>> = proof_only([]),
}
  claim every _, report in @roster.newest {
    if report.status is :free(_) { is_vouched_for(@history, report) }
  }

  claim every event in @history { is_remembered(event, @roster, @free_from) }
  claim @calls.are_those_of(@history)
  claim every event in @history {
    if event is :heard(report) { report.at <= @latest }
  }

pub fn Ledger.new() -> Ledger { Ledger {} }

pub fn Ledger.objection(self, report: Report) -> Objection? {
  key = name_key(report.crew)
  if report.status is :free(_) {
    if @free_from.get(key) is some(start) and report.at < start { return :maybe_late }
    if @calls.has_time_of(report) { return :tied }
  } else if @roster.newest.get(key) is some(known) {
    if known.status is :free(_) and report.at < known.at { return :disputed }
  }

  none
}

// Takes a line that was understood, and returns the report that it counts as.
pub fn Ledger.hear(edit self, report: Report) -> Report {
  claim @history == old @history + [:heard(report)]

  // A line that's no older than the crew's last, or than a bad one that named it, is believed,
  // unless it says free at the time of a call.
  spec key = name_key(report.crew)
  claim if ((old @roster).newest.get(key)?.at else report.at) <= report.at
      and ((old @free_from).get(key) else report.at) <= report.at
      and not (report.status is :free(_)
        and (old @history).any(event => is_call(event, key, report.at))) {
    @roster.newest.get(key) == report
  }

  counted = match @objection(report) {
    some(:disputed) => @unclear(report.crew, report.at) else panic("it disputes a known report")
    some(:maybe_late) => Report { ..report, status: :unclear }
    some(:tied) => Report { ..report, status: :tied }
    none => report
  }

  // Without this step, the proof needs the longer search.
  prove if counted.status is :free(_)
      and (@roster.newest.get(key)?.at else report.at) <= report.at {
    every event in @history { leaves_free(event, false, report) }
  }

  @calls.note(report)
  proof noting_keeps_up(old @calls, @calls, @history, :heard(report))
  @latest = max(@latest, report.at)
  @roster.record(counted)
  @history = proof_only(@history + [:heard(report)])
  if counted.status is :free(_) { @last_free.record(counted) }
  counted
}

// What a bad line counts as, if `name` is a known crew's. None of its earlier lines can outrank it.
pub fn Ledger.unclear(self, name: Str, own_time: Moment?) -> Report? {
  known = try @roster.newest.get(name_key(name))
  Report { crew: known.crew, at: max(own_time else known.at, known.at), status: :unclear }
}

// The date of a bad line that comes next in the file, for one name in it.
pub fn Ledger.date(self, named: Mention, arrival: Arrival) -> Date { arrival.date(named, @latest) }

pub spec fn is_believable(at: Moment, arrival: Arrival) -> Bool {
  if arrival is :added(now) | :found(now) { at - now <= 1m } else { true }
}

// Whether `event` doubts the name, until the time beside it or else until the line was added. In a
// live file, a time that's up to 15 minutes ahead is never cut back to that.
pub spec fn is_doubt_of(event: Event, named: Mention, arrival: Arrival) -> Bool {
  event is :doubted(name, until)
    and name == named.name
    and (if arrival is :added(now) | :found(now)
        and named.after is some(at)
        and 0s < at - now <= 15m {
          until >= at
        })
    and if named.at() is some(at) and is_believable(at, arrival) {
      until == at
    } else {
      if arrival is :added(now) { until >= now }
    }
}

// Takes a name from a bad line, which may have said that the crew is busy.
pub fn Ledger.doubt(edit self, named: Mention, arrival: Arrival) -> Report? {
  claim @history.size == (old @history).size + 1 and (old @history).is_prefix_of(@history)
  claim @history.last() is some(event) and is_doubt_of(event, named, arrival)

  // With no time of its own, it's as new as the good lines above it, and newer than its crew's.
  claim if not (named.at() is some(at) and is_believable(at, arrival)) {
    @history.last() is some(:doubted(_, until)) and every event in old @history {
      if event is :heard(report) {
        until >= report.at
          and (name_key(report.crew) != name_key(named.name) or until >= report.at + 1ms)
      }
    }
  }

  key = name_key(named.name)
  start = @date(named, arrival).free_from(@roster.newest.get(key)?.at)
  counted = @unclear(named.name, arrival.own_time(named.at()))
  if counted is some(report) { @roster.record(report) }
  raise(edit @free_from, key, start)
  @history = proof_only(@history + [:doubted(named.name, start)])
  counted
}

// Takes a line that's dated too far ahead. It only raises a doubt, but if it's a call, its sender
// may yet repeat a free line with the same time.
pub fn Ledger.distrust(edit self, report: Report, arrival: Arrival) {
  _ = @doubt(Mention { name: report.crew, after: report.at }, arrival)
  spec before = @calls
  @calls.note(report)

  // Without this step, the proof needs the longer search.
  proof noting_keeps_up(before, @calls, @history, :postdated(report))
  @history = proof_only(@history + [:postdated(report)])
}

// A bad line may name a crew that's yet to report, or that only has in an earlier file.
pub fn Ledger.set_aside(edit self, line: [u8], arrival: Arrival) {
  claim @history == old @history and identical(@roster, old @roster)

  @garbled.add(line, arrival, @latest)
}

// If `crew` is new, the bad lines above that name it now count against it.
pub fn Ledger.meet(edit self, crew: Str) {
  claim @history == old @history

  key = name_key(crew)
  if not @roster.newest.has(key) and @garbled.date_for(key) is some(date) {
    raise(edit @free_from, key, date)
  }
}

// A bad line that no good one has followed may have been written as late as `now`.
pub fn Ledger.keep_doubts_until(edit self, now: Moment) {
  claim @history == old @history

  for key, edit start in @free_from {
    if @roster.newest.get(key)?.status is none | some(:unclear) { start = max(start, now) }
  }

  @garbled = @garbled.as_new_as(now)
}

// Why a free line is outdated by what the file had before.
pub table Rival | description: Str {
  later         | "a later one"
  tied          | "a busy or resting one with the same time"
  below         | "a problem below this one"
}

// What a file said before it was read again from the top, mostly as the earliest date that each
// name's free line can have, and the dates that it can't. A line that's no longer in the file may
// have been true all the same.
pub type Memory {
  free_from: Map<Text, Moment> = Map(),
  calls: Calls = Calls {},
  // Free lines that a problem below them had put in doubt, which may not be dated any later.
  overruled: Set<Report> = Set(),
  // The crews that have ever reported, whose bad lines from earlier files are all in `free_from`.
  pub readonly met: Roster = Roster.new(),
  // Kept to be searched for the name of any other crew, when it first reports.
  garbled: Garbled = Garbled.new(),
  pub readonly history: ProofOnly<List<Event>> = proof_only([]),
}
  claim @calls.are_those_of(@history)
  claim every event in @history { is_reached(event, @free_from) }

spec fn is_reached(event: Event, free_from: Map<Text, Moment>) -> Bool {
  match event {
    :heard(report) => reaches(free_from, name_key(report.crew), report.at)
    :doubted(name, until) => reaches(free_from, name_key(name), until)
    :postdated(_) => true
  }
}

spec fn reaches(free_from: Map<Text, Moment>, key: Str, at: Moment) -> Bool {
  free_from.get(key) is some(start) and start >= at
}

pub fn Memory.new() -> Memory { Memory {} }

pub fn Memory.keep(edit self, ledger: Ledger) {
  claim @history == old @history + ledger.history

  @keep_bad_lines(ledger)
  @free_from = merged(merged(@free_from, report_times(ledger.roster)), ledger.free_from)
  prove every event in @history { is_reached(event, @free_from) }
  prove every key, report in ledger.roster.newest { reaches(@free_from, key, report.at) }
  prove every key, start in ledger.free_from { reaches(@free_from, key, start) }
  prove every event in ledger.history { is_reached(event, @free_from) } by {
    prove is_remembered(event, ledger.roster, ledger.free_from)
  }

  @calls.times.add_all(ledger.calls.times)
  @history = proof_only(@history + ledger.history)
}

// Keeps what the ledger's dates don't say of its bad lines.
fn Memory.keep_bad_lines(edit self, ledger: Ledger) {
  claim @history == old @history

  // It has only searched them for the crews that reported to it.
  for key, _ in @met.newest {
    if not ledger.roster.newest.has(key) and ledger.garbled.date_for(key) is some(date) {
      raise(edit @free_from, key, date)
    }
  }

  @garbled.add_all(ledger.garbled)
  for key, free in ledger.last_free.newest {
    if ledger.roster.newest.get(key)?.status is some(:unclear) { @overruled.add(free) }
  }
}

// A line that's sent again is below whatever overruled it, unlike one that's put back with the
// file.
pub fn Memory.hear_added(edit self, report: Report) {
  claim @history == old @history

  _ = @overruled.swap_remove(report)
}

// If a crew in `roster` is new, the bad lines that named it in earlier files now count against it.
pub fn Memory.meet(edit self, roster: Roster) {
  claim @history == old @history

  for key, report in roster.newest {
    if not @met.newest.has(key) and @garbled.date_for(key) is some(date) {
      raise(edit @free_from, key, date)
    }

    @met.record(report)
  }
}

// Takes a name from a bad line that has just been added. With no time, it's newer than all its
// crew's lines, even those that the ledger hasn't seen.
pub fn Memory.doubt_added(edit self, name: Str, date: Date) {
  claim @history == old @history

  key = name_key(name)
  known = @met.newest.get(key) else return
  raise(edit @free_from, key, date.free_from(known.at))
  if date is :own(at) {
    @met.record(Report { crew: known.crew, at, status: :unclear })
  }
}

// Whether `report` says free, but may be older than something that the file once said of its crew.
pub fn Memory.outdates(self, report: Report) -> Bool {
  claim if report.status is :free(_) and not result {
    every event in @history { leaves_free(event, false, report) }
  }

  @rival(report) is not none
}

// What the file once had that outdates `report`.
pub fn Memory.rival(self, report: Report) -> Rival? {
  if report.status is not :free(_) { return none }
  if @free_from.get(name_key(report.crew)) is some(start) and report.at < start { return :later }
  if @calls.has_time_of(report) { return :tied }
  if @overruled.has(report) { :below } else { none }
}

fn raise(edit free_from: Map<Text, Moment>, key: Str, start: Moment) {
  free_from[key] = max(start, free_from.get(key) else start)
}

// The later of the two dates for each key.
fn merged(take dates: Map<Text, Moment>, more: Map<Text, Moment>) -> Map<Text, Moment> {
  claim every key, start in old dates { reaches(result, key, start) }
  claim every key, start in more { reaches(result, key, start) }

  for key, start in more { raise(edit dates, key, start) }
  dates
}

fn report_times(roster: Roster) -> Map<Text, Moment> {
  claim every key, report in roster.newest { reaches(result, key, report.at) }

  var times = Map<Text, Moment>()
  for key, report in roster.newest { times[key] = report.at }
  times
}
