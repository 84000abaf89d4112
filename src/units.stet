// Crews that give cover, with the drives that depend on where they are.
import ./county { County, Drives }
import ./crews { CoverCrew }

pub type Unit {
  pub readonly crew: CoverCrew,
  pub readonly from_here: Drives,
  pub readonly to_base: Drives,
}
  claim @from_here.place == @crew.duty.place and @to_base.place == @crew.duty.base

pub spec fn crews_of(team: [Unit]) -> [CoverCrew] { team.map(unit => unit.crew) }

// On one-way roads, the drive to base may differ from the one that starts there.
pub spec fn are_on_roads(team: [Unit], land: County) -> Bool {
  every unit in team {
    unit.from_here.are_outward(land) and unit.to_base.are_inward(land)
  }
}

// Finding drives is slow in a large county, so those of the `known` units are used again.
pub fn locate(lineup: [CoverCrew], land: County, known: [Unit] = []) -> List<Unit> {
  proved require are_on_roads(known, land)
  claim are_on_roads(result, land)
  claim result.size == lineup.size
  claim every i in 0..lineup.size { result[i].crew == lineup[i] }

  var located = List<Unit>()
  for crew in lineup {
    (place, base) = (crew.duty.place, crew.duty.base)
    from_here = known.first_where(unit => unit.from_here.place == place)?.from_here
      else land.drives_from(place)
    to_base =
      known.first_where(unit => unit.to_base.place == base)?.to_base else land.drives_to(base)
    located.push(Unit { crew, from_here, to_base })
  }

  located
}

pub fn stations(team: [Unit]) -> List<Drives> { team.map(unit => unit.from_here) }
