// How many residents a move leaves to crews that have yet to start.
part proofs/relief

import ./county { PlaceId }
import ./coverage { is_in_reach }
import ./moves {
  Move, Setting, has_other_cover, is_relieved, is_sound, on_shift, relieved_at, standing_after,
  stations_after,
}

// Whether `move`'s crew leaves `area`, and on its arrival that's covered only by relief crews, once
// the `earlier` moves have been made.
spec fn is_relying(setting: Setting, earlier: [Move], move: Move, area: PlaceId) -> Bool {
  unit = setting.team.get(move.unit) else return false
  arrival = setting.start + move.drive_there
  staying = on_shift(setting.team, standing_after(setting.team, earlier + [move]), arrival)
  is_in_reach(unit.from_here, area, setting.target)
    and is_relieved(setting, arrival, area)
    and not staying.any(station => is_in_reach(station, area, setting.target))
}

pub spec fn residents_relying(setting: Setting, earlier: [Move], move: Move) -> Int {
  range_list(0, setting.places.size).sum(area => {
    if is_relying(setting, earlier, move, area) { Int(setting.places[area].population) } else { 0 }
  })
}

pub fn relying_on_relief(setting: Setting, earlier: [Move], move: Move) -> Int {
  proved require is_sound(setting, earlier, move)
  claim result == residents_relying(setting, earlier, move)

  if setting.relief.is_empty() { return 0 }
  arrival = setting.start + move.drive_there
  (stations, relieved) = (stations_after(setting.team, earlier), relieved_at(setting, arrival))
  var relying = 0
  for area, place in setting.places {
    proof others_after_move(setting, earlier, move, area)
    is_left = coverage.reaches(setting.team[move.unit].from_here, area, setting.target)
      and not coverage.reaches(move.post, area, setting.target)
    relies = is_left
      and relieved[area]
      and not has_other_cover(setting, stations, move.unit, arrival, area)
    prove relies == is_relying(setting, earlier, move, area)
    if relies { relying += place.population }
  }

  relying
}
