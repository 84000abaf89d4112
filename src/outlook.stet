// The cover that one team of free crews gives.
import ./county { County, PlaceId }
import ./coverage
import ./crews { FreeCrew }
import ./units { Unit }

pub type Outlook {
  pub readonly team: List<Unit>,
  // How many crews could reach each place.
  pub readonly depths: List<Size>,
  pub readonly covered: Int,
  // The inhabited places that no crew could reach, largest first.
  pub readonly gaps: List<PlaceId>,
}

pub fn Outlook.new(land: County, take team: List<Unit>, target: Duration) -> Outlook {
  stations = units.stations(team)
  depths = coverage.depths(land.places, stations, target)
  var gaps = List<PlaceId>()
  for area, place in land.places {
    if place.population > 0 and depths[area] == 0 { gaps.push(area) }
  }

  gaps.sort_by(area => -Int(land.places[area].population))
  Outlook { team, depths, covered: coverage.total(land.places, stations, target), gaps }
}

pub fn Outlook.crews(self) -> List<FreeCrew> { @team.map(unit => unit.crew) }

// The crew that would get to `area` first, and how long it would take.
pub fn Outlook.nearest(self, area: PlaceId) -> (Text, Duration)? {
  drives = @team.filter_map(unit => unit.from_here.time(area).map(drive => (drive, unit.crew.name)))
  (drive, name) = try drives.min()
  (name, drive)
}
