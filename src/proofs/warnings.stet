// Why a move with no warning gains, whichever of the moves above it are made.
part of warnings

spec fn is_choice_of(made: [Move], earlier: [Move]) -> Bool {
  made.all(other => earlier.has(other))
}

// What one area adds to `move`'s gain at worst.
spec fn worst_in(setting: Setting, earlier: [Move], move: Move, area: PlaceId) -> Int {
  place = setting.places.get(area) else return 0
  stayed = standing_after(setting.team, [])
  moved = standing_after(setting.team, earlier)
  station = stayed.get(move.unit) else return 0
  arrival = setting.start + move.drive_there
  is_near_post = is_in_reach(move.post, area, setting.target)
  if is_near_post == is_in_reach(station, area, setting.target) { return 0 }
  if is_near_post {
    is_contested = others_cover(setting, stayed, move.unit, arrival, area)
      or others_cover(setting, moved, move.unit, arrival, area)
    return if is_contested { 0 } else { Int(place.population) }
  }

  is_kept = is_relieved(setting, arrival, area) or any other in 0..setting.team.size {
    other != move.unit
      and setting.team[other].crew.duty.shift_end > arrival
      and is_in_reach(stayed[other], area, setting.target)
      and is_in_reach(moved[other], area, setting.target)
  }

  if is_kept { 0 } else { -Int(place.population) }
}

// A crew stands at the post of one of its moves, or where it was if it has none.
proof fn stands_by_its_moves(team: [Unit], made: [Move], unit: Size) {
  require unit < team.size
  claim if made.all(move => move.unit != unit) {
    standing_after(team, made)[unit] == team[unit].from_here
  } else {
    any move in made {
      move.unit == unit and standing_after(team, made)[unit] == move.post
    }
  }

  if not made.is_empty() { stands_by_its_moves(team, made[..made.size - 1], unit) }
}

spec fn moves_each_once(listed: [Move]) -> Bool {
  every i in 0..listed.size {
    every j in 0..i { listed[i].unit != listed[j].unit }
  }
}

proof fn stays_or_moves(team: [Unit], earlier: [Move], made: [Move], unit: Size) {
  require unit < team.size and moves_each_once(earlier) and is_choice_of(made, earlier)
  claim standing_after(team, made)[unit]
    == if made.all(move => move.unit != unit) {
      standing_after(team, [])[unit]
    } else {
      standing_after(team, earlier)[unit]
    }

  stands_by_its_moves(team, earlier, unit)
}

proof fn worst_case_bounds_choice(setting: Setting, earlier: [Move], made: [Move], move: Move) {
  require is_sound(setting, earlier, move)
    and moves_each_once(earlier)
    and is_choice_of(made, earlier)

  spec arrival = setting.start + move.drive_there
  claim covered_at(setting, made + [move], arrival) - covered_at(setting, made, arrival)
    >= range_list(0, setting.places.size).sum(area => worst_in(setting, earlier, move, area))

  before = standing_after(setting.team, made)
  after = before.with_item_at(move.unit, move.post)
  prove every unit in 0..setting.team.size {
    before[unit] == standing_after(setting.team, [])[unit]
      or (unit != move.unit and before[unit] == standing_after(setting.team, earlier)[unit])
  } by {
    stays_or_moves(setting.team, earlier, made, unit)
  }

  prove every area in 0..setting.places.size {
    worst_in(setting, earlier, move, area)
      <= (if has_cover(setting, after, arrival, area) {
        Int(setting.places[area].population)
      } else {
        0
      })
        - (if has_cover(setting, before, arrival, area) {
          Int(setting.places[area].population)
        } else {
          0
        })
  } by {
    cover_by_position(setting, before, arrival, area)
  }
}

proof fn worst_case_bounds_gain(setting: Setting, earlier: [Move], move: Move) {
  require is_sound(setting, earlier, move) and moves_each_once(earlier)
  claim if range_list(0, setting.places.size).sum(area => worst_in(setting, earlier, move, area))
      > 0 {
    gains_regardless(setting, earlier, move)
  }

  arrival = setting.start + move.drive_there
  prove every made: List<Move> {
    if is_choice_of(made, earlier) {
      covered_at(setting, made + [move], arrival) - covered_at(setting, made, arrival)
        >= range_list(0, setting.places.size).sum(area => worst_in(setting, earlier, move, area))
    }
  } by {
    if is_choice_of(made, earlier) { worst_case_bounds_choice(setting, earlier, made, move) }
  }
}

proof fn first_two_gain(setting: Setting, earlier: [Move], move: Move) {
  require is_sound(setting, earlier, move)
  claim if earlier.size < 2 { gains_regardless(setting, earlier, move) }

  prove every made: List<Move> {
    if earlier.size < 2 and is_choice_of(made, earlier) {
      made.is_empty() or standing_after(setting.team, made) == standing_after(setting.team, earlier)
    }
  } by {
    if earlier.size < 2 and is_choice_of(made, earlier) and not made.is_empty() {
      prove every unit in 0..setting.team.size {
        standing_after(setting.team, made)[unit] == standing_after(setting.team, earlier)[unit]
      } by {
        stays_or_moves(setting.team, earlier, made, unit)
        stands_by_its_moves(setting.team, earlier, unit)
      }
    }
  }
}
