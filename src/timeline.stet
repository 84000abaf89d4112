// When shifts change, and the covered total after each change. A `team` here has the crews that are
// free now, and a crew for each shift that's expected.
import ./county { County }
import ./coverage { residents_near }
import ./crews { CoverCrew }
import ./reach

// How far ahead an expected start or end gets a forecast of its own.
const horizon = 24h

// The covered total once the crews that are `leaving` have gone and those that are `arriving` have
// come, if nothing else changes.
pub data ShiftChange { at: Moment, leaving: List<Text>, arriving: List<Text> = [], covered: Int }

spec fn calls_for_forecast(crew: CoverCrew, at: Moment, now: Moment) -> Bool {
  start = crew.expected_from else return at == crew.duty.shift_end
  (at == start or at == crew.duty.shift_end) and at - now <= 24h
}

// Whether these are just the times that get a forecast, in order.
pub spec fn are_times_of(times: [Moment], team: [CoverCrew], now: Moment) -> Bool {
  (every i in 1..times.size { times[i - 1] < times[i] }) and every at: Moment {
    times.has(at) == team.any(crew => calls_for_forecast(crew, at, now))
  }
}

fn change_times(team: [CoverCrew], now: Moment) -> List<Moment> {
  claim are_times_of(result, team, now)

  var times = List<Moment>()
  for done, crew in team {
    invariant every at: Moment {
      times.has(at) == team[..done].any(earlier => calls_for_forecast(earlier, at, now))
    }

    end = crew.duty.shift_end
    if crew.expected_from is some(start) and start - now <= horizon { times.push(start) }
    if not crew.is_expected() or end - now <= horizon { times.push(end) }
  }

  times.sort()
  times.dedup()
  times
}

pub spec fn ShiftChange.is_true(self, land: County, team: [CoverCrew], target: Duration) -> Bool {
  @leaving == team.filter(crew => crew.duty.shift_end == @at).map(crew => crew.name)
    and @arriving == team.filter(crew => crew.expected_from == @at).map(crew => crew.name)
    and @covered == residents_near(land, crews.on_shift(team, @at), target)
}

proof fn same_cover(
  land: County,
  some_of: [CoverCrew],
  team: [CoverCrew],
  at: Moment,
  target: Duration,
) {
  require every crew in some_of { team.has(crew) }
  require every crew in team { not crews.is_on_shift(crew, at) or some_of.has(crew) }
  claim residents_near(land, crews.on_shift(some_of, at), target)
    == residents_near(land, crews.on_shift(team, at), target)

  prove every area in 0..land.places.size {
    crews.on_shift(some_of, at).any(crew => coverage.can_cover(land, crew, area, target))
      == crews.on_shift(team, at).any(crew => coverage.can_cover(land, crew, area, target))
  }
}

// Brings the `changes` up to date. Unless the team has changed, only their times can have.
pub fn refresh(
  edit changes: List<ShiftChange>,
  has_team_changed: Bool,
  land: County,
  team: [CoverCrew],
  now: Moment,
  target: Duration,
) {
  proved require has_team_changed or every change in changes { change.is_true(land, team, target) }
  claim are_times_of(changes.map(change => change.at), team, now)
  claim every change in changes { change.is_true(land, team, target) }

  times = change_times(team, now)
  if has_team_changed or times != changes.map(change => change.at) {
    changes = forecast(land, team, times, target)
  }
}

fn forecast(
  land: County,
  team: [CoverCrew],
  times: [Moment],
  target: Duration,
) -> List<ShiftChange> {
  claim result.map(change => change.at) == times
  claim every change in result { change.is_true(land, team, target) }

  // Most of a long rota's shifts are in no forecast.
  involved = team.filter(crew => times.any(at => crew.is_on(at)))
  reaches = reach.find(land, involved, target)
  var changes = List<ShiftChange>()
  for at in times {
    invariant every change in changes { change.is_true(land, team, target) }

    proof same_cover(land, involved, team, at, target)
    changes.push(ShiftChange {
      at,
      leaving: team.filter(crew => crew.duty.shift_end == at).map(crew => crew.name),
      arriving: team.filter(crew => crew.expected_from == at).map(crew => crew.name),
      covered: reach.covered_at(land, reaches, proof_only(involved), at, proof_only(target)),
    })
  }

  changes
}
