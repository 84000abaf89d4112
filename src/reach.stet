// The places that a crew covers from where it stands. That's far quicker to find than all its
// drives, and is enough for a crew that won't be moved.
import ./county { County, PlaceId }
import ./coverage { can_cover, residents_near }
import ./crews { CoverCrew }

pub data Reach { crew: CoverCrew, areas: List<PlaceId> }

// Whether there's one of these for each of the `team`, with just the places within the target.
pub spec fn are_of(reaches: [Reach], land: County, team: [CoverCrew], target: Duration) -> Bool {
  reaches.size == team.size and every i in 0..team.size {
    reaches[i].crew == team[i] and every area in 0..land.places.size {
      reaches[i].areas.has(area) == can_cover(land, team[i], area, target)
    }
  }
}

pub fn find(land: County, team: [CoverCrew], target: Duration) -> List<Reach> {
  claim are_of(result, land, team, target)

  var found = List<Reach>()
  for crew in team {
    found.push(Reach { crew, areas: land.places_near(crew.duty.place, target) })
  }

  found
}

// Whether each place is covered by one of the crews that `counts`.
pub fn cover(reaches: [Reach], place_count: Size, counts: fn(CoverCrew) -> Bool) -> List<Bool> {
  claim result.size == place_count
  claim every area in 0..place_count {
    result[area] == reaches.any(reach => counts(reach.crew) and reach.areas.has(area))
  }

  var is_covered = List.filled(place_count, false)
  for reach in reaches {
    if not counts(reach.crew) { continue }
    for area in reach.areas { is_covered[area] = true }
  }

  is_covered
}

// The covered total of the crews that are on shift at `at`.
pub fn covered_at(
  land: County,
  reaches: [Reach],
  team: ProofOnly<List<CoverCrew>>,
  at: Moment,
  target: ProofOnly<Duration>,
) -> Int {
  proved require are_of(reaches, land, team, target)
  claim result == residents_near(land, crews.on_shift(team, at), target)

  is_covered = cover(reaches, land.places.size, crew => crew.is_on(at))
  var covered = 0
  for area, place in land.places {
    if is_covered[area] { covered += place.population }
  }

  covered
}
