// Who is meant to be on shift, and how that compares with what the crews report.
part proofs/rota

import ./county { PlaceId, name_key }
import ./crews { Duty, CoverCrew, Report, When }

pub data Shift { crew: Text, base: PlaceId, start: Moment, end: Moment } where start < end

// Whether one crew would be on both at once. Back-to-back shifts don't clash.
spec fn clash(a: Shift, b: Shift) -> Bool {
  name_key(a.crew) == name_key(b.crew) and a.start < b.end and b.start < a.end
}

pub type Rota {
  pub readonly shifts: List<Shift> = [],
  // The same shifts, by the key of their crew's name.
  by_crew: Map<Text, List<Shift>> = Map(),
}
  claim every shift in @shifts {
    @by_crew.get(name_key(shift.crew)) is some(own) and own.has(shift)
  }

  claim every i in 0..@shifts.size {
    every j in 0..i { not clash(@shifts[i], @shifts[j]) }
  }

pub fn Rota.new() -> Rota { Rota {} }

// Returns false, and leaves the shift out, if it overlaps another of its crew's.
pub fn Rota.add(edit self, shift: Shift) -> Bool {
  claim @shifts == if result { old @shifts + [shift] } else { old @shifts }

  edit own = @by_crew.get_or_insert(name_key(shift.crew), [])
  if own.any(other => shift.start < other.end and other.start < shift.end) { return false }
  own.push(shift)
  @shifts.push(shift)
  true
}

// `expected` has a crew for each shift that forecasts can count on, and `missing` has the shifts
// that are running without their crews. `unlisted` has the crews that aren't off duty, and have no
// shift at all.
pub data Findings {
  expected: List<CoverCrew> = [],
  missing: List<Shift> = [],
  unlisted: List<Text> = [],
}

spec fn is_off_duty(report: Report, now: Moment) -> Bool {
  report.status is :off or (report.status is :free(duty) and duty.shift_end <= now)
}

// Whether the crew with this name can be counted on for a shift from `start`.
spec fn can_start(name: Str, start: Moment, reports: [Report], when: When) -> Bool {
  start > when.now and every report in reports {
    name_key(report.crew) != name_key(name)
      or is_off_duty(report, when.now)
      or (crews.is_cover(report, when) and report.status is :free(duty) and duty.shift_end <= start)
  }
}

spec fn is_unstaffed(shift: Shift, reports: [Report], now: Moment) -> Bool {
  shift.start <= now < shift.end and every report in reports {
    name_key(report.crew) != name_key(shift.crew) or is_off_duty(report, now)
  }
}

spec fn is_crew_of(shift: Shift, crew: CoverCrew) -> Bool {
  crew.name == shift.crew
    and crew.expected_from == shift.start
    and crew.duty == Duty { place: shift.base, base: shift.base, shift_end: shift.end }
}

// Whether just the right shifts of `rota` are expected and missing.
pub spec fn Findings.are_of(self, rota: Rota, reports: [Report], when: When) -> Bool {
  (every crew in @expected {
    any shift in rota.shifts {
      is_crew_of(shift, crew) and can_start(shift.crew, shift.start, reports, when)
    }
  })
    and (every shift in rota.shifts {
      not can_start(shift.crew, shift.start, reports, when)
        or any crew in @expected { is_crew_of(shift, crew) }
    })
    and every shift: Shift {
      @missing.has(shift) == (rota.shifts.has(shift) and is_unstaffed(shift, reports, when.now))
    }
}

// Whether no two of the `team` that are on shift together are the same crew.
spec fn counts_once(team: [CoverCrew]) -> Bool {
  every i in 0..team.size {
    every j in 0..i { not are_on_together(team[i], team[j]) }
  }
}

spec fn are_on_together(a: CoverCrew, b: CoverCrew) -> Bool {
  name_key(a.name) == name_key(b.name)
    and (if a.expected_from is some(start) { start < b.duty.shift_end })
    and if b.expected_from is some(start) { start < a.duty.shift_end }
}

// Whether no crew is expected twice at once, or for a shift that it can't start.
pub spec fn Findings.are_safe(self, reports: [Report], when: When) -> Bool {
  counts_once(@expected) and every crew in @expected {
    crew.expected_from is some(start) and can_start(crew.name, start, reports, when)
  }
}

// `reports` has each crew's newest.
pub fn Rota.compare(self, reports: [Report], when: When) -> Findings {
  require when.at == when.now
  proved require crews.is_one_for_each_crew(reports)
  claim result.are_of(self, reports, when)

  claim result.are_safe(reports, when)

  newest = by_key(reports)
  prove every shift in @shifts {
    shift.is_expected(newest.get(name_key(shift.crew)), when)
      == can_start(shift.crew, shift.start, reports, when)
  }

  prove every shift in @shifts {
    shift.is_missed(newest.get(name_key(shift.crew)), when)
      == is_unstaffed(shift, reports, when.now)
  }

  Findings {
    expected: @shifts
      .filter(shift => shift.is_expected(newest.get(name_key(shift.crew)), when))
      .map(shift => shift.at_base()),
    missing: @shifts
      .filter(shift => shift.is_missed(newest.get(name_key(shift.crew)), when))
      .sorted_by(shift => shift.crew[..]),
    unlisted: reports
      .filter(
        report => report.standing(when) is not :off and not @by_crew.has(name_key(report.crew))
      )
      .map(report => report.crew),
  }
}

fn by_key(reports: [Report]) -> Map<Text, Report> {
  proved require crews.is_one_for_each_crew(reports)
  claim every report in reports { result.get(name_key(report.crew)) == report }
  claim every key, report in result { reports.has(report) and key == name_key(report.crew) }

  var found = Map<Text, Report>()
  for report in reports { found[name_key(report.crew)] = report }
  found
}

fn Shift.is_expected(self, newest: read Report?, when: When) -> Bool {
  if @start <= when.now { return false }
  report = newest else return true
  match report.standing(when) {
    :off => true
    :free => report.status is :free(duty) and duty.shift_end <= @start
    :busy | :resting | :silent | :unclear => false
  }
}

fn Shift.at_base(self) -> CoverCrew {
  CoverCrew {
    name: @crew,
    duty: Duty { place: @base, base: @base, shift_end: @end },
    expected_from: @start,
  }
}

fn Shift.is_missed(self, newest: read Report?, when: When) -> Bool {
  @start <= when.now < @end and newest?.standing(when) is none | some(:off)
}
