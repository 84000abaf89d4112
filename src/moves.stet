// What makes a standby move fit to suggest. Finding good ones is the planner's job.
import ./county { Drives, Place, PlaceId }
import ./coverage { residents_covered }
import ./units { Unit }

// Sends the crew at position `unit` of a team to `post`. `gain` is what that adds to the covered
// total once the moves before it have been made.
pub data Move {
  unit: Size,
  post: Drives,
  drive_there: Duration,
  drive_to_base: Duration,
  gain: Int,
}

// What's held fixed while moves are chosen. The crews would set off at `start`.
pub data Setting { places: [Place], team: [Unit], start: Moment, target: Duration }

// Where the team stands once `made` have been made.
pub spec fn standing_after(team: [Unit], made: [Move]) -> [Drives] {
  claim result.size == team.size

  last = made.last() else return team.map(unit => unit.from_here)
  before = standing_after(team, made[..made.size - 1])
  if last.unit < team.size { before.with_item_at(last.unit, last.post) } else { before }
}

pub spec fn covered_after(setting: Setting, made: [Move]) -> Int {
  residents_covered(setting.places, standing_after(setting.team, made), setting.target)
}

// Where the crews stand whose shifts end after `at`, once `made` have been made.
spec fn on_shift(team: [Unit], made: [Move], at: Moment) -> [Drives] {
  range_list(0, team.size)
    .filter(unit => team[unit].crew.duty.shift_end > at)
    .map(unit => standing_after(team, made)[unit])
}

pub spec fn covered_at(setting: Setting, made: [Move], at: Moment) -> Int {
  residents_covered(setting.places, on_shift(setting.team, made, at), setting.target)
}

pub spec fn is_sound(setting: Setting, earlier: [Move], move: Move) -> Bool {
  arrival = setting.start + move.drive_there
  move.unit < setting.team.size
    and earlier.all(other => other.unit != move.unit)
    // On arrival it raises the total by just what it says, and also raises it if it's made alone.
    and move.gain > 0
    and covered_at(setting, earlier + [move], arrival)
      == covered_at(setting, earlier, arrival) + move.gain
    and covered_at(setting, [move], arrival) > covered_at(setting, [], arrival)
    // The crew can drive there, and then be at its base before its shift ends.
    and setting.team[move.unit].from_here.time(move.post.place) == move.drive_there
    and setting.team[move.unit].to_base.time(move.post.place) == move.drive_to_base
    and setting.start + move.drive_there + move.drive_to_base
      < setting.team[move.unit].crew.duty.shift_end
}

pub fn stations_after(team: [Unit], made: [Move]) -> List<Drives> {
  claim result == standing_after(team, made)

  var stations = team.map(unit => unit.from_here)
  for move in made { stations[move.unit] = move.post }

  stations
}

fn total_after(setting: Setting, made: [Move]) -> Int {
  claim result == covered_after(setting, made)

  coverage.total(setting.places, stations_after(setting.team, made), setting.target)
}

// The drives to `post` and from there to base, if a crew that left at `start` would be back in
// time.
pub fn round_trip(unit: Unit, post: PlaceId, start: Moment) -> (Duration, Duration)? {
  (there, back) = (try unit.from_here.time(post), try unit.to_base.time(post))
  if start + there + back < unit.crew.duty.shift_end { (there, back) } else { none }
}

// Is none unless sending `unit` to `post` is fit to suggest after the `earlier` moves.
pub fn vet(setting: Setting, earlier: [Move], unit: Size, post: Drives) -> Move? {
  claim if result is some(move) {
    is_sound(setting, earlier, move) and move.unit == unit and move.post == post
  }

  if earlier.any(other => other.unit == unit) { return none }
  (drive_there, drive_to_base) = try round_trip(setting.team[unit], post.place, setting.start)

  var stations = stations_after(setting.team, earlier)
  stations[unit] = post
  gain = coverage.total(setting.places, stations, setting.target) - total_after(setting, earlier)
  move = Move { unit, post, drive_there, drive_to_base, gain }
  if gain > 0 and total_after(setting, [move]) > total_after(setting, []) { move } else { none }
}
