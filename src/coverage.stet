// Who is within quick reach of a team's crews. `stations` has the drives from where each one
// stands.
import ./county { County, Drives, Place, PlaceId }
import ./crews { CoverCrew }

pub spec fn is_in_reach(station: Drives, area: Int, target: Duration) -> Bool {
  area >= 0 and station.time(area) is some(drive) and drive <= target
}

// The total as SPEC.md words it: each area's residents, once, if any crew is near.
pub spec fn residents_covered(places: [Place], stations: [Drives], target: Duration) -> Int {
  range_list(0, places.size).sum(area => {
    if stations.any(station => is_in_reach(station, area, target)) {
      Int(places[area].population)
    } else {
      0
    }
  })
}

// The same in terms of the roads, with no drive times in between.
pub spec fn can_cover(land: County, crew: CoverCrew, area: Int, target: Duration) -> Bool {
  0 <= area < land.places.size and land.is_within(crew.duty.place, area, target)
}

pub spec fn residents_near(land: County, team: [CoverCrew], target: Duration) -> Int {
  range_list(0, land.places.size).sum(area => {
    if team.any(crew => can_cover(land, crew, area, target)) {
      Int(land.places[area].population)
    } else {
      0
    }
  })
}

pub fn reaches(station: Drives, area: PlaceId, target: Duration) -> Bool {
  claim result == is_in_reach(station, area, target)

  drive = station.time(area) else return false
  drive <= target
}

// How many crews could reach each place.
pub fn depths(places: [Place], stations: [Drives], target: Duration) -> List<Size> {
  claim result.size == places.size
  claim every area in 0..places.size {
    result[area] == stations.count(station => is_in_reach(station, area, target))
  }

  var counts = List<Size>()
  for area in 0..places.size {
    counts.push(stations.count(station => reaches(station, area, target)))
  }

  counts
}

pub fn total(places: [Place], stations: [Drives], target: Duration) -> Int {
  claim result == residents_covered(places, stations, target)

  // However many crews crowd together, they can't cover more people than there are.
  claim 0 <= result <= places.sum(place => Int(place.population))
  claim if stations.is_empty() { result == 0 }

  var covered = 0
  for area, place in places {
    if stations.any(station => reaches(station, area, target)) { covered += place.population }
  }

  covered
}
