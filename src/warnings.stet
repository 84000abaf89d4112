// Which listed moves are only safe after the moves above them (rule 9).
part proofs/warnings

import ./county { Drives, PlaceId }
import ./coverage { is_in_reach }
import ./moves {
  Move, Setting, cover_by_position, covered_at, has_cover, has_other_cover, is_relieved, is_sound,
  others_cover, relieved_at, standing_after, stations_after,
}
import ./units { Unit }

// Whether `move` raises the total on arrival, whichever of the `earlier` moves are made.
pub spec fn gains_regardless(setting: Setting, earlier: [Move], move: Move) -> Bool {
  arrival = setting.start + move.drive_there
  every made: List<Move> {
    if made.all(other => earlier.has(other)) {
      covered_at(setting, made + [move], arrival) > covered_at(setting, made, arrival)
    }
  }
}

// Whether the move at `number` may not gain if some of those above it are skipped.
pub fn needs_moves_above(setting: Setting, listed: [Move], number: Size) -> Bool {
  require number < listed.size
  proved require every i in 0..listed.size { is_sound(setting, listed[..i], listed[i]) }
  claim result or gains_regardless(setting, listed[..number], listed[number])

  proof first_two_gain(setting, listed[..number], listed[number])
  proof worst_case_bounds_gain(setting, listed[..number], listed[number])

  // The first two have been vetted for every choice: alone, and after all that's above them.
  number >= 2 and worst_gain(setting, listed[..number], listed[number]) <= 0
}

// The residents that `move` wins under every choice of the `earlier` moves, less those that it
// loses under any. Each place has its own worst choice, so no one choice need be this bad.
fn worst_gain(setting: Setting, earlier: [Move], move: Move) -> Int {
  proved require move.unit < setting.team.size
  claim result
    == range_list(0, setting.places.size).sum(area => worst_in(setting, earlier, move, area))

  (stayed, moved) = (stations_after(setting.team, []), stations_after(setting.team, earlier))
  (unit, arrival) = (move.unit, setting.start + move.drive_there)
  relieved = relieved_at(setting, arrival)
  var gain = 0
  for area, place in setting.places {
    is_near_post = coverage.reaches(move.post, area, setting.target)
    if is_near_post == coverage.reaches(stayed[unit], area, setting.target) { continue }
    if relieved[area] { continue }
    if is_near_post {
      if not has_other_cover(setting, stayed, unit, arrival, area)
          and not has_other_cover(setting, moved, unit, arrival, area) {
        gain += place.population
      }
    } else if not has_sure_cover(setting, stayed, moved, unit, arrival, area) {
      gain -= place.population
    }
  }

  gain
}

// Whether a crew other than `unit` covers `area` at `at`, both if it has `stayed` and if it has
// `moved`.
fn has_sure_cover(
  setting: Setting,
  stayed: [Drives],
  moved: [Drives],
  unit: Size,
  at: Moment,
  area: PlaceId,
) -> Bool {
  for other, station in stayed {
    if other == unit or setting.team[other].crew.duty.shift_end <= at { continue }
    if coverage.reaches(station, area, setting.target)
        and coverage.reaches(moved[other], area, setting.target) {
      return true
    }
  }

  false
}
