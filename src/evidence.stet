// Says when a free line counts: it has to be its crew's newest line, and have no rival in the
// evidence. That's kept twice, for the lines above it in the file and for those that have gone from
// a live file, since a line that was deleted may have been true all the same.
part proofs/evidence

import ./county { name_key }
import ./crews { Report, Roster }
import ./dating { Arrival, Date, Garbled }
import ./events { Event, is_call }

// What's known of some lines of the status file. Crews are found by the keys of their names.
pub type Evidence {
  // The time of the newest line of each crew that has reported.
  pub readonly last_line: Map<Text, Moment> = Map(),
  // The earliest time that a free line can have. The name may be one that's yet to report.
  pub readonly free_from: Map<Text, Moment> = Map(),
  pub readonly calls: Calls = Calls {},
  // Free lines that were last seen with a problem below them, which may not have been dated any
  // later. While a problem is in the file, it's its crew's newest line, and needs no entry here.
  pub readonly overruled: Set<Report> = Set(),
  // Kept to be searched for the name of each crew, when it first reports.
  garbled: Garbled = Garbled.new(),
}

pub fn Evidence.new() -> Evidence { Evidence {} }

// A line that stops a free one from counting.
pub table Rival | description: Str {
  later         | "a later one"
  tied          | "a busy or resting one with the same time"
  below         | "a problem below this one"
}

// Is none if `report` doesn't say free, or if nothing here is against it.
pub fn Evidence.rival(self, report: Report) -> Rival? {
  if report.status is not :free(_) { return none }
  key = name_key(report.crew)
  if @free_from.get(key) is some(start) and report.at < start { return :later }
  if @calls.times.has((key, report.at)) { return :tied }
  if @overruled.has(report) { :below } else { none }
}

// Takes the time of a crew's good line. If that's its first, the bad lines that had its name in
// them now count against it.
pub fn Evidence.meet(edit self, key: Str, at: Moment) {
  if not @last_line.has(key) and @garbled.date_for(key) is some(date) {
    raise(edit @free_from, key, date)
  }

  raise(edit @last_line, key, at)
}

// Takes a name from a bad line, and returns the earliest time that this leaves for a free line.
pub fn Evidence.doubt(edit self, key: Str, date: Date) -> Moment {
  start = date.free_from(@last_line.get(key))
  raise(edit @free_from, key, start)
  if date is :own(at) and @last_line.has(key) { raise(edit @last_line, key, at) }
  start
}

// Takes a whole bad line, which may name a crew that's yet to report.
pub fn Evidence.set_aside(edit self, line: [u8], arrival: Arrival, newest_above: Moment) {
  @garbled.add(line, arrival, newest_above)
}

// A bad line that no good one has followed in the `roster` may have been written as late as `now`.
pub fn Evidence.keep_doubts_until(edit self, now: Moment, roster: Roster) {
  for key, edit start in @free_from {
    if roster.newest.get(key)?.status is none | some(:unclear) { start = max(start, now) }
  }

  @garbled = @garbled.as_new_as(now)
}

pub fn Evidence.note_call(edit self, report: Report) {
  if report.status is :busy | :resting { @calls.times.put((name_key(report.crew), report.at)) }
}

pub fn Evidence.overrule(edit self, free: Report) { @overruled.put(free) }

// A free line that's sent again is below whatever overruled it, unlike one that's put back with the
// file.
pub fn Evidence.reinstate(edit self, free: Report) { _ = @overruled.swap_remove(free) }

// Takes in the evidence of a file that has gone. Its good lines are no longer there to be their
// crews' newest, so they become rivals of the free lines that are older.
pub fn Evidence.absorb(edit self, gone: Evidence) {
  claim every key, start in old @free_from { reaches(@free_from, key, start) }
  claim every key, start in gone.free_from { reaches(@free_from, key, start) }
  claim every key, at in gone.last_line { reaches(@free_from, key, at) }
  claim @calls.are_union_of(old @calls, gone.calls)

  // That file's bad lines were only searched for the crews that reported to it.
  for key, _ in @last_line {
    if not gone.last_line.has(key) and gone.garbled.date_for(key) is some(date) {
      raise(edit @free_from, key, date)
    }
  }

  raise_all(edit @free_from, gone.last_line)
  raise_all(edit @free_from, gone.free_from)
  @calls.times.add_all(gone.calls.times)
  @garbled.add_all(gone.garbled)
}

fn raise(edit dates: Map<Text, Moment>, key: Str, date: Moment) {
  dates[key] = max(date, dates.get(key) else date)
}

fn raise_all(edit dates: Map<Text, Moment>, more: Map<Text, Moment>) {
  claim every key, date in old dates { reaches(dates, key, date) }
  claim every key, date in more { reaches(dates, key, date) }

  for key, date in more { raise(edit dates, key, date) }
}

// When each crew was said to be busy or resting. The newest such time isn't enough, since a replay
// goes through them all.
pub type Calls { times: Set<(Text, Moment)> = Set() }

pub spec fn Calls.are_those_of(self, history: [Event]) -> Bool {
  opaque
  every key: Text, at: Moment {
    @times.has((key, at)) == history.any(event => is_call(event, key, at))
  }
}

pub spec fn Calls.are_union_of(self, first: Calls, second: Calls) -> Bool {
  every key: Text, at: Moment {
    @times.has((key, at)) == (first.times.has((key, at)) or second.times.has((key, at)))
  }
}

// Whether it has a rival for each free line that's older than one of these, or ties with a call.
pub spec fn Evidence.stands_for(self, gone: [Event]) -> Bool {
  @calls.are_those_of(gone) and every event in gone { is_reached(event, @free_from) }
}

pub spec fn is_reached(event: Event, free_from: Map<Text, Moment>) -> Bool {
  match event {
    :heard(report) => reaches(free_from, name_key(report.crew), report.at)
    :doubted(name, until) => reaches(free_from, name_key(name), until)
    :postdated(_) => true
  }
}

spec fn reaches(dates: Map<Text, Moment>, key: Str, at: Moment) -> Bool {
  dates.get(key) is some(date) and date >= at
}
