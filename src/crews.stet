// What each crew last reported, and which crews count as cover.
import ./county { PlaceId, name_key }

// How far ahead of our clock a sender's may run.
pub const max_clock_skew = 1m

// Where a crew stands, and where it has to be by the end of its shift.
pub data Duty { place: PlaceId, base: PlaceId, shift_end: Moment }

// `unclear` stands for a line that named the crew but couldn't be understood, and `tied` for a free
// one with the time of a busy or resting one. Unlike a bad line, a tie leaves no doubt about the
// date.
pub type Status = free(Duty) | busy | resting | off | unclear | tied

pub data Report { crew: Text, at: Moment, status: Status }

pub table Standing | label: Str {
  free             | "free"
  silent           | "silent"
  unclear          | "unclear"
  busy             | "busy"
  resting          | "resting"
  off              | "off duty"
}

// The question "who is cover at `at`, going by what we know `now`?" A forecast assumes no new
// silences, so silence is always judged now.
pub data When { now: Moment, at: Moment, silent_after: Duration } where now <= at

pub fn Report.standing(self, when: When) -> Standing {
  match @status {
    :free(duty) if duty.shift_end <= when.at => :off
    :free(_) if when.now - @at > when.silent_after => :silent
    :free(_) if @at - when.now > max_clock_skew => :unclear
    :free(_) => :free
    :busy => :busy
    :resting => :resting
    :off => :off
    :unclear | :tied => :unclear
  }
}

// A crew that gives cover while it's on shift. It has reported free, or else the rota has it at its
// base from `expected_from`.
pub data CoverCrew { name: Text, duty: Duty, expected_from: Moment? = none }

pub fn CoverCrew.is_expected(self) -> Bool { @expected_from is not none }

pub spec fn is_on_shift(crew: CoverCrew, at: Moment) -> Bool {
  crew.duty.shift_end > at and if crew.expected_from is some(start) { start <= at }
}

pub fn CoverCrew.is_on(self, at: Moment) -> Bool {
  claim result == is_on_shift(self, at)

  (@expected_from else at) <= at < @duty.shift_end
}

pub spec fn is_cover(report: Report, when: When) -> Bool {
  report.status is :free(duty)
    and duty.shift_end > when.at
    and -max_clock_skew <= when.now - report.at <= when.silent_after
}

pub spec fn is_report_of(report: Report, crew: CoverCrew) -> Bool {
  report.crew == crew.name
    and report.status is :free(duty)
    and duty == crew.duty
    and crew.expected_from is none
}

pub spec fn is_one_for_each_crew(reports: [Report]) -> Bool {
  every i in 0..reports.size {
    every j in 0..i { name_key(reports[i].crew) != name_key(reports[j].crew) }
  }
}

spec fn are_different_crews(team: [CoverCrew]) -> Bool {
  every i in 0..team.size {
    every j in 0..i { name_key(team[i].name) != name_key(team[j].name) }
  }
}

pub fn free_crews(newest: [Report], when: When) -> List<CoverCrew> {
  // A crew that's busy, resting, silent or off its shift is never cover, and every other one is.
  claim every crew in result {
    any report in newest { is_report_of(report, crew) and is_cover(report, when) }
  }

  claim every report in newest {
    if is_cover(report, when) {
      any crew in result { is_report_of(report, crew) }
    }
  }

  claim result.size == newest.count(report => is_cover(report, when))

  // No crew is counted twice, even if its name has been written in two ways.
  claim if is_one_for_each_crew(newest) { are_different_crews(result) }

  var found = List<CoverCrew>()
  for report in newest {
    if report.status is :free(duty) and report.standing(when) is :free {
      found.push(CoverCrew { name: report.crew, duty })
    }
  }

  found
}

// A forecast only ends shifts, and starts those that are expected.
pub spec fn on_shift(team: [CoverCrew], at: Moment) -> [CoverCrew] {
  team.filter(crew => is_on_shift(crew, at))
}

// They're in order of their names, as they will be once they've all reported.
pub fn lineup_at(team: [CoverCrew], at: Moment) -> List<CoverCrew> {
  claim is_permutation(result, on_shift(team, at))

  team.filter(crew => crew.is_on(at)).sorted_by(crew => crew.name[..])
}

// So a forecast has the crews that the list of crews calls free.
pub proof fn forecast_agrees(newest: [Report], present: When, later: When) {
  require present.now == later.now
    and present.silent_after == later.silent_after
    and present.at <= later.at
  claim every crew: CoverCrew {
    on_shift(free_crews(newest, present), later.at).has(crew) == free_crews(newest, later).has(crew)
  }
}

// Each crew's newest report, by the key of its name.
pub type Roster { pub readonly newest: Map<Text, Report> = Map() }
  claim every key, report in @newest { key == name_key(report.crew) }

pub fn Roster.new() -> Roster { Roster {} }

// Of two reports with the same time, the one that's recorded later wins.
pub fn Roster.record(edit self, report: Report) {
  spec key = name_key(report.crew)

  // A late report changes nothing, and any other becomes its crew's newest.
  claim if (old @newest).get(key) is some(known) and known.at > report.at {
    identical(self, old self)
  } else {
    @newest.get(key) == report
  }

  claim every other: Text {
    if other != key { @newest.get(other) == (old @newest).get(other) }
  }

  name = name_key(report.crew)
  if @newest.get(name) is some(known) and known.at > report.at { return }
  @newest[name] = report
}

// In order of their crews' names.
pub fn Roster.reports(self) -> List<Report> {
  claim is_one_for_each_crew(result)
  claim every report in result { @newest.get(name_key(report.crew)) == report }
  claim every _, report in @newest { result.has(report) }

  @newest.values().sorted_by(report => report.crew[..])
}
