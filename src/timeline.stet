// When shifts change, and the covered total after each change.
import ./county { County }
import ./coverage { residents_near }
import ./crews { FreeCrew }
import ./reach

// The covered total once the crews that are `leaving` have gone, if nothing else changes.
pub data ShiftChange { at: Moment, leaving: List<Text>, covered: Int }

// Whether there's one of these for each time that a shift ends, in order, with the cover after it.
pub spec fn are_forecasts(
  changes: [ShiftChange],
  land: County,
  team: [FreeCrew],
  target: Duration,
) -> Bool {
  (every i in 1..changes.size { changes[i - 1].at < changes[i].at })
    and (every crew in team {
      any change in changes { change.at == crew.duty.shift_end }
    })
    and every change in changes {
      change.is_true(land, team, target) and team.any(crew => crew.duty.shift_end == change.at)
    }
}

spec fn ShiftChange.is_true(self, land: County, team: [FreeCrew], target: Duration) -> Bool {
  @leaving == team.filter(crew => crew.duty.shift_end == @at).map(crew => crew.name)
    and @covered == residents_near(land, crews.still_on(team, @at), target)
}

pub fn forecast(land: County, team: [FreeCrew], target: Duration) -> List<ShiftChange> {
  claim are_forecasts(result, land, team, target)

  var times = team.map(crew => crew.duty.shift_end).sorted()
  times.dedup()
  reaches = reach.find(land, team, target)
  var changes = List<ShiftChange>()
  for at in times {
    changes.push(ShiftChange {
      at,
      leaving: team.filter(crew => crew.duty.shift_end == at).map(crew => crew.name),
      covered: reach.covered_at(land, reaches, proof_only(team), at, proof_only(target)),
    })
  }

  changes
}
