// The cover that one team gives. In a forecast, that has expected crews as well as free ones.
import ./county { County, PlaceId }
import ./coverage { can_cover, is_in_reach, residents_near }
import ./crews { CoverCrew }
import ./units { Unit }

pub type Outlook {
  pub readonly team: List<Unit>,
  // How many crews could reach each place.
  pub readonly depths: List<Size>,
  pub readonly covered: Int,
  // The inhabited places that no crew could reach, largest first.
  pub readonly gaps: List<PlaceId>,
}

// Rules 2 and 3, of just these crews.
pub spec fn Outlook.is_of(self, land: County, lineup: [CoverCrew], target: Duration) -> Bool {
  units.crews_of(@team) == lineup
    and units.are_on_roads(@team, land)
    and @covered == residents_near(land, lineup, target)
    and @depths.size == land.places.size
    and (every area in 0..land.places.size {
      @depths[area] == lineup.count(crew => can_cover(land, crew, area, target))
    })
    and every area: PlaceId {
      @gaps.has(area)
        == (area < land.places.size and land.places[area].population > 0 and @depths[area] == 0)
    }
}

fn covered_by(land: County, team: [Unit], target: Duration) -> Int {
  proved require units.are_on_roads(team, land)
  claim result == residents_near(land, units.crews_of(team), target)

  stations = units.stations(team)
  prove every area in 0..land.places.size {
    stations.any(station => is_in_reach(station, area, target))
      == units.crews_of(team).any(crew => can_cover(land, crew, area, target))
  }

  coverage.total(land.places, stations, target)
}

pub fn Outlook.new(land: County, take team: List<Unit>, target: Duration) -> Outlook {
  proved require units.are_on_roads(team, land)
  claim result.is_of(land, units.crews_of(team), target)

  stations = units.stations(team)
  depths = coverage.depths(land.places, stations, target)
  prove every area in 0..land.places.size {
    depths[area] == units.crews_of(team).count(crew => can_cover(land, crew, area, target))
  }

  var gaps = List<PlaceId>()
  for area, place in land.places {
    if place.population > 0 and depths[area] == 0 { gaps.push(area) }
  }

  gaps.sort_by(area => -Int(land.places[area].population))
  Outlook { team, depths, covered: covered_by(land, team, target), gaps }
}

// Makes this the outlook of the `lineup`, and returns whether that's a change. The drives of the
// `known` units are used again, as its own are.
pub fn Outlook.change_team(
  edit self,
  lineup: [CoverCrew],
  land: County,
  known: [Unit],
  target: Duration,
) -> Bool {
  proved require @is_of(land, units.crews_of(@team), target) and units.are_on_roads(known, land)
  claim @is_of(land, lineup, target)
  claim result or identical(self, old self)

  if lineup == @crews() { return false }
  self = Outlook.new(land, units.locate(lineup, land, known + @team), target)
  true
}

pub fn Outlook.crews(self) -> List<CoverCrew> { @team.map(unit => unit.crew) }

// The crew that would get to `area` first, and how long it would take.
pub fn Outlook.nearest(self, area: PlaceId) -> (Text, Duration)? {
  drives = @team.filter_map(unit => unit.from_here.time(area).map(drive => (drive, unit.crew.name)))
  (drive, name) = try drives.min()
  (name, drive)
}
