// How a move's gain comes apart by crew and by area, for the proofs here and the planner's.
part of moves

pub proof fn cover_by_position(setting: Setting, stations: [Drives], at: Moment, area: PlaceId) {
  require stations.size == setting.team.size
  claim has_cover(setting, stations, at, area)
    == (is_relieved(setting, at, area) or any unit in 0..stations.size {
      setting.team[unit].crew.duty.shift_end > at
        and is_in_reach(stations[unit], area, setting.target)
    })
}

// Whether a crew other than `unit` covers `area` at `at`.
pub spec fn others_cover(
  setting: Setting,
  stations: [Drives],
  unit: Int,
  at: Moment,
  area: PlaceId,
) -> Bool {
  is_relieved(setting, at, area) or any other in 0..min(stations.size, setting.team.size) {
    other != unit
      and setting.team[other].crew.duty.shift_end > at
      and is_in_reach(stations[other], area, setting.target)
  }
}

// What one area adds to the total at `at`, if `unit` goes to a post that reaches `areas`.
pub spec fn gain_in(
  setting: Setting,
  stations: [Drives],
  unit: Int,
  areas: [PlaceId],
  at: Moment,
  area: PlaceId,
) -> Int {
  place = setting.places.get(area) else return 0
  station = stations.get(unit) else return 0
  if others_cover(setting, stations, unit, at, area) { return 0 }
  (if areas.has(area) { Int(place.population) } else { 0 })
    - (if is_in_reach(station, area, setting.target) { Int(place.population) } else { 0 })
}

pub spec fn gain_near(
  setting: Setting,
  stations: [Drives],
  unit: Int,
  areas: [PlaceId],
  at: Moment,
) -> Int {
  range_list(0, setting.places.size).sum(area => gain_in(setting, stations, unit, areas, at, area))
}

// Whether these are just the inhabited places that `post` reaches.
pub spec fn are_areas_of(areas: [PlaceId], post: Drives, setting: Setting) -> Bool {
  every area in 0..setting.places.size {
    areas.has(area)
      == (setting.places[area].population > 0 and is_in_reach(post, area, setting.target))
  }
}

pub proof fn areas_give_gain(
  setting: Setting,
  stations: [Drives],
  unit: Size,
  post: Drives,
  areas: [PlaceId],
  at: Moment,
) {
  require unit < stations.size == setting.team.size and setting.team[unit].crew.duty.shift_end > at
  require are_areas_of(areas, post, setting)
  claim gain_near(setting, stations, unit, areas, at)
    == gain_from(setting, stations, unit, post, at)

  moved = stations.with_item_at(unit, post)
  prove every area in 0..setting.places.size {
    gain_in(setting, stations, unit, areas, at, area)
      == (if has_cover(setting, moved, at, area) {
        Int(setting.places[area].population)
      } else {
        0
      })
        - (if has_cover(setting, stations, at, area) {
          Int(setting.places[area].population)
        } else {
          0
        })
  } by {
    cover_by_position(setting, stations, at, area)
  }
}

pub proof fn steady_until_arrival(setting: Setting, made: [Move], move: Move) {
  claim if outruns_shift_changes(setting, move) {
    covered_at(setting, made, setting.start + move.drive_there)
      == covered_at(setting, made, setting.start)
  }
}
