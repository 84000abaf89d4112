// What makes a standby move fit to suggest. Finding good ones is the planner's job.
part proofs/moves

import ./county { DriveTime, Drives, Place, PlaceId }
import ./coverage { is_in_reach }
import ./crews { is_on_shift }
import ./reach { Reach }
import ./units { Unit }

// Sends the crew at position `unit` of a team to `post`. `gain` is what that adds to the covered
// total on arrival, once the moves before it have been made. `won` and `lost` are the inhabited
// places that then gain and lose their only cover.
pub data Move {
  unit: Size,
  post: Drives,
  drive_there: DriveTime,
  drive_to_base: DriveTime,
  gain: Int,
  won: List<PlaceId>,
  lost: List<PlaceId>,
}

// What stays fixed while moves are chosen. The `team` would set off at `start`, except for those at
// the `held` positions, which are still cover. The `relief` crews come on later, so they can't be
// moved either.
pub data Setting {
  places: [Place],
  team: [Unit],
  held: [Size] = [],
  relief: [Reach] = [],
  start: Moment,
  target: Duration,
}

// Is none unless sending `unit` to `post` is fit to suggest after the `earlier` moves.
pub fn vet(setting: Setting, earlier: [Move], unit: Size, post: Drives) -> Move? {
  claim if result is some(move) {
    is_sound(setting, earlier, move) and move.unit == unit and move.post == post
  }

  // It refuses no move that's fit.
  claim if unit < setting.team.size
      and not setting.held.has(unit)
      and round_trip(setting.team[unit], post.place, setting.start) is some((drive, _))
      and earlier.all(other => other.unit != unit)
      and true_gain(setting, earlier, unit, post, drive) > 0
      and true_gain(setting, [], unit, post, drive) > 0 {
    result is not none
  }

  if setting.held.has(unit) or earlier.any(other => other.unit == unit) { return none }
  (drive_there, drive_to_base) = try round_trip(setting.team[unit], post.place, setting.start)

  arrival = setting.start + drive_there
  alone = effect(setting, stations_after(setting.team, []), unit, post, arrival)
  Effect { gain, won, lost } =
    effect(setting, stations_after(setting.team, earlier), unit, post, arrival)
  if gain <= 0 or alone.gain <= 0 { return none }
  Move { unit, post, drive_there, drive_to_base, gain, won, lost }
}

// Whether moves that were planned earlier could still be suggested just as they are.
pub fn are_still_sound(setting: Setting, listed: [Move]) -> Bool {
  claim if result {
    every i in 0..listed.size { is_sound(setting, listed[..i], listed[i]) }
  }

  for i, move in listed {
    if vet(setting, listed[..i], move.unit, move.post) != move { return false }
  }

  true
}

// The drives to `post` and from there to base, if a crew that left at `start` would be back in
// time.
pub fn round_trip(unit: Unit, post: PlaceId, start: Moment) -> (DriveTime, DriveTime)? {
  (there, back) = (try unit.from_here.time(post), try unit.to_base.time(post))
  if start + there + back < unit.crew.duty.shift_end { (there, back) } else { none }
}

data Effect { gain: Int, won: List<PlaceId>, lost: List<PlaceId> }

// How cover at `at` changes if `unit` goes to `post`, while the others keep their `stations`.
fn effect(setting: Setting, stations: [Drives], unit: Size, post: Drives, at: Moment) -> Effect {
  require unit < stations.size == setting.team.size and setting.team[unit].crew.duty.shift_end > at
  spec moved = stations.with_item_at(unit, post)
  claim covered_from(setting, moved, at) == covered_from(setting, stations, at) + result.gain
  claim result.won == only_covered_from(setting, moved, stations, at)
  claim result.lost == only_covered_from(setting, stations, moved, at)

  relieved = relieved_at(setting, at)
  var gain = 0, won = List<PlaceId>(), lost = List<PlaceId>()
  for area, place in setting.places {
    // An area is covered by this crew or by another, and the move only changes the first.
    proof cover_by_position(setting, stations, at, area)
    proof cover_by_position(setting, moved, at, area)
    spec others = relieved[area] or has_other_cover(setting, stations, unit, at, area)
    prove has_cover(setting, moved, at, area) == (others or is_in_reach(post, area, setting.target))

    is_near_post = coverage.reaches(post, area, setting.target)
    if is_near_post == coverage.reaches(stations[unit], area, setting.target) { continue }
    if place.population == 0 or relieved[area] { continue }
    if has_other_cover(setting, stations, unit, at, area) { continue }
    if is_near_post {
      gain += place.population
      won.push(area)
    } else {
      gain -= place.population
      lost.push(area)
    }
  }

  Effect { gain, won, lost }
}

pub fn stations_after(team: [Unit], made: [Move]) -> List<Drives> {
  claim result == standing_after(team, made)

  var stations = team.map(unit => unit.from_here)
  for move in made { stations[move.unit] = move.post }

  stations
}

pub fn relieved_at(setting: Setting, at: Moment) -> List<Bool> {
  claim result.size == setting.places.size
  claim every area in 0..setting.places.size { result[area] == is_relieved(setting, at, area) }

  reach.cover(setting.relief, setting.places.size, crew => crew.is_on(at))
}

// Whether one of the team other than `unit` covers `area` at `at`.
pub fn has_other_cover(
  setting: Setting,
  stations: [Drives],
  unit: Size,
  at: Moment,
  area: PlaceId,
) -> Bool {
  for other, station in stations {
    is_on = setting.team[other].crew.duty.shift_end > at
    if other != unit and is_on and coverage.reaches(station, area, setting.target) { return true }
  }

  false
}

// Rules 4 and 5. This and the rest of the file are what the claims mean by their terms, and are
// never run.
pub spec fn is_sound(setting: Setting, earlier: [Move], move: Move) -> Bool {
  arrival = setting.start + move.drive_there
  before = standing_after(setting.team, earlier)
  after = standing_after(setting.team, earlier + [move])
  move.unit < setting.team.size
    and not setting.held.has(move.unit)
    and earlier.all(other => other.unit != move.unit)
    // On arrival it raises the total by just what it says, and also raises it if it's made alone.
    and move.gain > 0
    and covered_at(setting, earlier + [move], arrival)
      == covered_at(setting, earlier, arrival) + move.gain
    and covered_at(setting, [move], arrival) > covered_at(setting, [], arrival)
    // It names just the places that then gain and lose cover.
    and move.won == only_covered_from(setting, after, before, arrival)
    and move.lost == only_covered_from(setting, before, after, arrival)
    // The crew can drive there, and then be at its base before its shift ends.
    and setting.team[move.unit].from_here.time(move.post.place) == move.drive_there
    and setting.team[move.unit].to_base.time(move.post.place) == move.drive_to_base
    and setting.start + move.drive_there + move.drive_to_base
      < setting.team[move.unit].crew.duty.shift_end
}

// What sending `unit` to `post` gains on arrival, after the `earlier` moves.
pub spec fn true_gain(
  setting: Setting,
  earlier: [Move],
  unit: Int,
  post: Drives,
  drive: Duration,
) -> Int {
  gain_from(setting, standing_after(setting.team, earlier), unit, post, setting.start + drive)
}

pub spec fn gain_from(
  setting: Setting,
  stations: [Drives],
  unit: Int,
  post: Drives,
  at: Moment,
) -> Int {
  if not (0 <= unit < stations.size) { return 0 }
  covered_from(setting, stations.with_item_at(unit, post), at) - covered_from(setting, stations, at)
}

// The covered total at `at`, once `made` have been made.
pub spec fn covered_at(setting: Setting, made: [Move], at: Moment) -> Int {
  covered_from(setting, standing_after(setting.team, made), at)
}

spec fn covered_from(setting: Setting, stations: [Drives], at: Moment) -> Int {
  range_list(0, setting.places.size).sum(area => {
    if has_cover(setting, stations, at, area) { Int(setting.places[area].population) } else { 0 }
  })
}

// The inhabited places that have cover at `at` from `these` stations, and not from `those`.
spec fn only_covered_from(setting: Setting, these: [Drives], those: [Drives], at: Moment) -> [Int] {
  range_list(0, setting.places.size).filter(area => {
    setting.places[area].population > 0
      and has_cover(setting, these, at, area)
      and not has_cover(setting, those, at, area)
  })
}

pub spec fn has_cover(setting: Setting, stations: [Drives], at: Moment, area: PlaceId) -> Bool {
  is_relieved(setting, at, area)
    or on_shift(setting.team, stations, at)
      .any(station => is_in_reach(station, area, setting.target))
}

// Whether a relief crew covers `area` at `at`.
pub spec fn is_relieved(setting: Setting, at: Moment, area: PlaceId) -> Bool {
  setting.relief.any(other => is_on_shift(other.crew, at) and other.areas.has(area))
}

// The `stations` of the crews whose shifts end after `at`.
pub spec fn on_shift(team: [Unit], stations: [Drives], at: Moment) -> [Drives] {
  range_list(0, min(team.size, stations.size))
    .filter(unit => team[unit].crew.duty.shift_end > at)
    .map(unit => stations[unit])
}

// Where the team stands once `made` have been made.
pub spec fn standing_after(team: [Unit], made: [Move]) -> [Drives] {
  claim result.size == team.size

  last = made.last() else return team.map(unit => unit.from_here)
  before = standing_after(team, made[..made.size - 1])
  if last.unit < team.size { before.with_item_at(last.unit, last.post) } else { before }
}

// Whether the move arrives before anyone goes off or comes on.
pub spec fn outruns_shift_changes(setting: Setting, move: Move) -> Bool {
  arrival = setting.start + move.drive_there
  (every unit in setting.team { unit.crew.duty.shift_end > arrival })
    and every other in setting.relief {
      is_on_shift(other.crew, arrival) == is_on_shift(other.crew, setting.start)
    }
}
