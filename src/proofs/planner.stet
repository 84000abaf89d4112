// Why the planner's quick scores are the true gains, and why it misses no better move.
part of planner

// The stage at which a crew goes off.
spec fn last_stage(setting: Setting, unit: Int) -> Int {
  found = setting.team.get(unit) else return 0
  stage_of(setting, found.crew.duty.shift_end)
}

// Whether this sums up the first `count` crews.
spec fn Reliance.is_of(
  self,
  setting: Setting,
  stations: [Drives],
  count: Int,
  area: PlaceId,
) -> Bool {
  opaque
  if not (0 <= count <= stations.size) { return false }
  last = @last
    else return @gap_from == 0
      and @alone_from == 0
      and every unit in 0..count { not is_in_reach(stations[unit], area, setting.target) }
  last < count
    and is_in_reach(stations[last], area, setting.target)
    and @alone_from <= @gap_from == last_stage(setting, last)
    and (every unit in 0..count {
      unit == last
        or not is_in_reach(stations[unit], area, setting.target)
        or last_stage(setting, unit) <= @alone_from
    })
    and (@alone_from == 0 or any unit in 0..count {
      unit != last
        and is_in_reach(stations[unit], area, setting.target)
        and last_stage(setting, unit) == @alone_from
    })
}

proof fn reliance_tells_cover(
  known: Reliance,
  setting: Setting,
  stations: [Drives],
  unit: Size,
  area: PlaceId,
  at: Moment,
) {
  require unit < stations.size == setting.team.size and setting.team[unit].crew.duty.shift_end > at
  require known.is_of(setting, stations, stations.size, area)

  spec stage = stage_of(setting, at)
  spec is_alone = known.last == unit and known.alone_from <= stage
  spec has_others = moves.others_cover(setting, stations, unit, at, area)
  spec is_exposed = not moves.is_relieved(setting, at, area)
  claim (is_exposed and known.gap_from <= stage)
    == (not has_others and not is_in_reach(stations[unit], area, setting.target))
  claim (is_exposed and is_alone)
    == (not has_others and is_in_reach(stations[unit], area, setting.target))

  // Comparing stages says who is still on shift, just as comparing times does.
  prove every other in 0..stations.size {
    (setting.team[other].crew.duty.shift_end > at) == (last_stage(setting, other) > stage)
  } by {
    stages.keep_order(setting, setting.team[other].crew.duty.shift_end, at)
  }
}

// An area's residents, if no crew covers it at `stage`.
spec fn if_gap(setting: Setting, reliance: [Reliance], area: Int, stage: Int) -> Int {
  claim result >= 0

  if reliance.get(area) is some(known) and known.gap_from <= stage {
    exposed(setting, area, stage)
  } else {
    0
  }
}

// An area's residents, if `unit` alone covers it at `stage`.
spec fn if_alone(setting: Setting, reliance: [Reliance], area: Int, unit: Int, stage: Int) -> Int {
  claim result >= 0

  if reliance.get(area) is some(known)
      and known.last is some(last)
      and last == unit
      and known.alone_from <= stage {
    exposed(setting, area, stage)
  } else {
    0
  }
}

spec fn are_stakes(at_stake: [List<Int>], setting: Setting, reliance: [Reliance]) -> Bool {
  at_stake.size == setting.team.size and every unit in 0..at_stake.size {
    at_stake[unit].size == stages.count(setting) and every stage in 0..stages.count(setting) {
      at_stake[unit][stage] == range_list(0, setting.places.size)
        .sum(area => if_alone(setting, reliance, area, unit, stage))
    }
  }
}

spec fn Scorer.is_of(self, setting: Setting, stations: [Drives]) -> Bool {
  @reliance.size == setting.places.size
    and are_stakes(@at_stake, setting, @reliance)
    and every area in 0..@reliance.size {
      @reliance[area].is_of(setting, stations, stations.size, area)
    }
}

spec fn Tally.is_of(
  self,
  setting: Setting,
  reliance: [Reliance],
  areas: [PlaceId],
  arrivals: [Stage],
) -> Bool {
  @won.size == stages.count(setting)
    and @kept.size == arrivals.size
    and (every stage in 0..@won.size {
      @won[stage] == areas.sum(area => if_gap(setting, reliance, area, stage))
    })
    and every unit in 0..@kept.size {
      @kept[unit] == areas.sum(area => if_alone(setting, reliance, area, unit, arrivals[unit]))
    }
}

// The quick score is the true gain.
proof fn score_is_gain(
  setting: Setting,
  stations: [Drives],
  scorer: Scorer,
  tally: Tally,
  areas: [PlaceId],
  arrivals: [Stage],
  unit: Size,
  at: Moment,
) {
  require unit < stations.size == setting.team.size
    and arrivals.size == stations.size
    and setting.team[unit].crew.duty.shift_end > at
  require areas.all_distinct(area => area) and every area in areas { area < setting.places.size }
  require scorer.is_of(setting, stations) and tally.is_of(setting, scorer.reliance, areas, arrivals)
  require arrivals[unit] == stage_of(setting, at)
  claim tally.won[arrivals[unit]] + tally.kept[unit] - scorer.at_stake[unit][arrivals[unit]]
    == moves.gain_near(setting, stations, unit, areas, at)
  claim tally.kept[unit] <= scorer.at_stake[unit][arrivals[unit]]

  (places, stage) = (setting.places, arrivals[unit])
  county.sum_of_areas(areas, places.size, area => if_gap(setting, scorer.reliance, area, stage))
  county.sum_of_areas(
    areas,
    places.size,
    area => if_alone(setting, scorer.reliance, area, unit, stage),
  )
  prove every area in 0..places.size {
    moves.gain_in(setting, stations, unit, areas, at, area)
      == (if areas.has(area) { if_gap(setting, scorer.reliance, area, stage) } else { 0 })
        + (if areas.has(area) { if_alone(setting, scorer.reliance, area, unit, stage) } else { 0 })
        - if_alone(setting, scorer.reliance, area, unit, stage)
  } by {
    stages.tell_relief(setting, area, at)
    reliance_tells_cover(scorer.reliance[area], setting, stations, unit, area, at)
  }
}

spec fn drive_to(setting: Setting, unit: Int, post: Post) -> Duration {
  found = setting.team.get(unit) else return 0s
  found.from_here.time(post.place) else 0s
}

// What sending `unit` to `post` gains on arrival, after the `made` moves.
spec fn worth(setting: Setting, made: [Move], unit: Int, post: Post) -> Int {
  opaque
  arrival = setting.start + drive_to(setting, unit, post)
  moves.gain_near(setting, moves.standing_after(setting.team, made), unit, post.areas, arrival)
}

spec fn can_go(setting: Setting, unit: Int, post: Post) -> Bool {
  setting.team.get(unit) is some(found)
    and not setting.held.has(unit)
    and moves.round_trip(found, post.place, setting.start) is not none
}

spec fn is_candidate(setting: Setting, unit: Int, post: Post) -> Bool {
  can_go(setting, unit, post) and worth(setting, [], unit, post) > 0
}

spec fn has_real_areas(post: Post, setting: Setting) -> Bool {
  post.areas.all_distinct(area => area) and every area in post.areas { area < setting.places.size }
}

spec fn Candidate.is_for(self, setting: Setting, post: Post, arrivals: [Stage]) -> Bool {
  @post == post.place
    and can_go(setting, @unit, post)
    and @drive == drive_to(setting, @unit, post)
    and arrivals.get(@unit) is some(stage)
    and stage == stage_of(setting, setting.start + @drive)
}

spec fn Shortlist.is_of(self, setting: Setting, post: Post) -> Bool {
  @arrivals.size == setting.team.size
    and (every arrival in @arrivals { arrival < stages.count(setting) })
    and (every candidate in @candidates {
      candidate.is_for(setting, post, @arrivals) and is_candidate(setting, candidate.unit, post)
    })
    and (every unit in 0..setting.team.size {
      not is_candidate(setting, unit, post)
        or any candidate in @candidates { candidate.unit == unit }
    })
    and every i in 0..@candidates.size {
      every j in 0..i { @candidates[j].drive <= @candidates[i].drive }
    }
}

proof fn score_is_worth(
  setting: Setting,
  made: [Move],
  scorer: Scorer,
  tally: Tally,
  post: Post,
  arrivals: [Stage],
  candidate: Candidate,
) {
  require has_real_areas(post, setting)
    and arrivals.size == setting.team.size
    and candidate.is_for(setting, post, arrivals)
  require scorer.is_of(setting, moves.standing_after(setting.team, made))
    and tally.is_of(setting, scorer.reliance, post.areas, arrivals)

  spec unit = candidate.unit
  claim worth(setting, made, unit, post)
    == tally.won[arrivals[unit]] + tally.kept[unit] - scorer.at_stake[unit][arrivals[unit]]
  claim worth(setting, made, unit, post) <= tally.won[arrivals[unit]]

  score_is_gain(
    setting,
    moves.standing_after(setting.team, made),
    scorer,
    tally,
    post.areas,
    arrivals,
    unit,
    setting.start + candidate.drive,
  )
}

spec fn is_better(gain: Int, drive: Duration, best: Choice?) -> Bool {
  rival = best else return gain > 0
  gain > rival.gain or (gain == rival.gain and drive < rival.candidate.drive)
}

spec fn has_not_moved(made: [Move], unit: Int) -> Bool {
  every move in made { move.unit != unit }
}

spec fn Choice.is_for(self, setting: Setting, made: [Move], post: Post) -> Bool {
  @candidate.post == post.place
    and is_candidate(setting, @candidate.unit, post)
    and has_not_moved(made, @candidate.unit)
    and @candidate.drive == drive_to(setting, @candidate.unit, post)
    and 0 < @gain == worth(setting, made, @candidate.unit, post)
}

// Whether no move to `post` is better than `best`.
spec fn is_unbeaten(best: Choice?, setting: Setting, made: [Move], post: Post) -> Bool {
  every unit in 0..setting.team.size {
    if is_candidate(setting, unit, post) and has_not_moved(made, unit) {
      not is_better(worth(setting, made, unit, post), drive_to(setting, unit, post), best)
    }
  }
}

proof fn worth_is_true_gain(
  setting: Setting,
  land: County,
  made: [Move],
  unit: Size,
  post: Post,
  drives: Drives,
) {
  require identical(setting.places, land.places) and post.is_true(land, setting.target)
  require drives.place == post.place and drives.are_outward(land) and can_go(setting, unit, post)

  spec drive = drive_to(setting, unit, post)
  claim worth(setting, made, unit, post) == moves.true_gain(setting, made, unit, drives, drive)

  moves.areas_give_gain(
    setting,
    moves.standing_after(setting.team, made),
    unit,
    drives,
    post.areas,
    setting.start + drive,
  )
}

// A move that passes the check is one of those that were scored.
proof fn sound_move_was_scored(
  setting: Setting,
  land: County,
  made: [Move],
  post: Post,
  move: Move,
  best: Choice?,
) {
  require identical(setting.places, land.places) and post.is_true(land, setting.target)
  require move.post.place == post.place
    and move.post.are_outward(land)
    and is_sound(setting, made, move)
  require is_unbeaten(best, setting, made, post)
  claim not is_better(move.gain, move.drive_there, best)

  worth_is_true_gain(setting, land, made, move.unit, post, move.post)
  worth_is_true_gain(setting, land, [], move.unit, post, move.post)
}

proof fn no_sound_move_is_better(
  setting: Setting,
  land: County,
  posts: [Post],
  made: [Move],
  best: Choice?,
) {
  require identical(setting.places, land.places) and land.has_posts(posts, setting.target)
  require every post in posts { is_unbeaten(best, setting, made, post) }
  claim every move: Move {
    if is_option(setting, land, made, move) { not is_better(move.gain, move.drive_there, best) }
  } by {
    if posts.first_where(post => post.place == move.post.place) is some(post) {
      sound_move_was_scored(setting, land, made, post, move, best)
    }
  }
}

// So the quick scores and the check never disagree.
proof fn choice_passes(
  setting: Setting,
  land: County,
  posts: [Post],
  made: [Move],
  chosen: Choice,
  drives: Drives,
) {
  require identical(setting.places, land.places) and land.has_posts(posts, setting.target)
  require any post in posts { chosen.is_for(setting, made, post) }
  require drives.place == chosen.candidate.post and drives.are_outward(land)

  spec unit = chosen.candidate.unit
  spec drive = chosen.candidate.drive
  claim unit < setting.team.size
    and not setting.held.has(unit)
    and has_not_moved(made, unit)
    and land.places.get(drives.place)?.is_post == true
  claim moves.round_trip(setting.team[unit], drives.place, setting.start) is some((there, _))
    and there == drive
  claim 0 < chosen.gain == moves.true_gain(setting, made, unit, drives, drive)
  claim moves.true_gain(setting, [], unit, drives, drive) > 0

  if posts.first_where(post => chosen.is_for(setting, made, post)) is some(post) {
    worth_is_true_gain(setting, land, made, unit, post, drives)
    worth_is_true_gain(setting, land, [], unit, post, drives)
  }
}
