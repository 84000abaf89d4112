// Who is meant to be on shift, and how that compares with what the crews report.
import ./county { PlaceId, name_key }
import ./crews { Duty, FreeCrew, Report, When }

pub data Shift { crew: Text, base: PlaceId, start: Moment, end: Moment } where start < end

// Whether one crew would be on both at once. Back-to-back shifts don't clash.
spec fn clash(a: Shift, b: Shift) -> Bool {
  name_key(a.crew) == name_key(b.crew) and a.start < b.end and b.start < a.end
}

pub type Rota {
  pub readonly shifts: List<Shift> = [],
  // The same shifts, by the key of their crew's name.
  by_crew: Map<Text, List<Shift>> = Map(),
}
  claim every shift in @shifts {
    @by_crew.get(name_key(shift.crew)) is some(own) and own.has(shift)
  }

  claim every i in 0..@shifts.size {
    every j in 0..i { not clash(@shifts[i], @shifts[j]) }
  }

pub fn Rota.new() -> Rota { Rota {} }

// Returns false, and leaves the shift out, if it overlaps another of its crew's.
pub fn Rota.add(edit self, shift: Shift) -> Bool {
  claim @shifts == if result { old @shifts + [shift] } else { old @shifts }

  edit own = @by_crew.get_or_insert(name_key(shift.crew), [])
  if own.any(other => shift.start < other.end and other.start < shift.end) { return false }
  own.push(shift)
  @shifts.push(shift)
  true
}

// `expected` has a crew for each shift that forecasts can count on, and `missing` has the shifts
// that are running without their crews. `unlisted` has the crews that aren't off duty, and have no
// shift at all.
pub data Findings {
  expected: List<FreeCrew> = [],
  missing: List<Shift> = [],
  unlisted: List<Text> = [],
}

// `reports` has each crew's newest.
pub fn Rota.compare(self, reports: [Report], when: When) -> Findings {
  require when.at == when.now

  newest = Map.of(reports, report => (name_key(report.crew), report))
  Findings {
    expected: @shifts
      .filter(shift => shift.is_expected(newest.get(name_key(shift.crew)), when))
      .map(shift => shift.at_base()),
    missing: @shifts
      .filter(shift => shift.is_missed(newest.get(name_key(shift.crew)), when))
      .sorted_by(shift => shift.crew[..]),
    unlisted: reports
      .filter(
        report => report.standing(when) is not :off and not @by_crew.has(name_key(report.crew))
      )
      .map(report => report.crew),
  }
}

fn Shift.is_expected(self, newest: read Report?, when: When) -> Bool {
  if @start <= when.now { return false }
  report = newest else return true
  match report.standing(when) {
    :off => true
    :free => report.status is :free(duty) and duty.shift_end <= @start
    :busy | :resting | :silent | :unclear => false
  }
}

fn Shift.at_base(self) -> FreeCrew {
  FreeCrew {
    name: @crew,
    duty: Duty { place: @base, base: @base, shift_end: @end },
    expected_from: @start,
  }
}

fn Shift.is_missed(self, newest: read Report?, when: When) -> Bool {
  @start <= when.now < @end and newest?.standing(when) is none | some(:off)
}
