// Why the residents who rely on relief can be found without making the move.
part of relief

// Once a move is made, the team covers an area from its post, or by another crew.
proof fn others_after_move(setting: Setting, earlier: [Move], move: Move, area: PlaceId) {
  require is_sound(setting, earlier, move)

  spec arrival = setting.start + move.drive_there
  spec before = standing_after(setting.team, earlier)
  spec after = standing_after(setting.team, earlier + [move])
  claim on_shift(setting.team, after, arrival)
      .any(station => is_in_reach(station, area, setting.target))
    == (is_in_reach(move.post, area, setting.target) or any other in 0..before.size {
      other != move.unit
        and setting.team[other].crew.duty.shift_end > arrival
        and is_in_reach(before[other], area, setting.target)
    })

  prove on_shift(setting.team, after, arrival)
      .any(station => is_in_reach(station, area, setting.target))
    == any unit in 0..after.size {
      setting.team[unit].crew.duty.shift_end > arrival
        and is_in_reach(after[unit], area, setting.target)
    }
}
