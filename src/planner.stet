// Chooses standby moves, by taking the one that gains most until none is left.
part proofs/planner

import ./county { County, Drives, Place, PlaceId, Post }
import ./coverage { is_in_reach }
import ./moves { Move, Setting, covered_at, is_sound }
import ./stages { Stage, Stages, exposed, stage_of, total_by }

// A crew that isn't held, and a post that it could get to and back from in time.
data Candidate { unit: Size, post: PlaceId, drive: Duration }

// The candidates for one post, shortest drive first, and the stage at which each crew would arrive.
data Shortlist { candidates: List<Candidate>, arrivals: List<Stage> }

// Of the team's crews in reach of an area, `last` is the one that goes off last. The area has no
// other from `alone_from`, and none at all from `gap_from`.
data Reliance { last: Size? = none, alone_from: Stage = 0, gap_from: Stage = 0 }

// Scores many moves at once, which `moves.vet` would be too slow for. `at_stake` has the residents
// that each crew alone covers, at each stage of its shift.
type Scorer { reliance: List<Reliance>, at_stake: List<List<Int>> }

fn Scorer.new(setting: Setting, ahead: Stages, made: [Move]) -> Scorer {
  proved require ahead.are_of(setting)
  claim result.is_of(setting, moves.standing_after(setting.team, made))

  reliance = reliances(setting, ahead, moves.stations_after(setting.team, made))
  Scorer { at_stake: stakes(setting, ahead, reliance), reliance }
}

fn reliances(setting: Setting, ahead: Stages, stations: [Drives]) -> List<Reliance> {
  proved require ahead.are_of(setting) and stations.size == setting.team.size
  claim result.size == setting.places.size
  claim every area in 0..result.size { result[area].is_of(setting, stations, stations.size, area) }

  var reliance = List.filled(setting.places.size, Reliance {})
  for unit, station in stations {
    goes_off = ahead.at(setting.team[unit].crew.duty.shift_end)
    for area, edit known in reliance {
      invariant every done in 0..area { reliance[done].is_of(setting, stations, unit + 1, done) }
      invariant every left in area..reliance.size {
        reliance[left].is_of(setting, stations, unit, left)
      }

      if coverage.reaches(station, area, setting.target) { known = known.with_crew(unit, goes_off) }
    }
  }

  reliance
}

fn Reliance.with_crew(self, unit: Size, goes_off: Stage) -> Reliance {
  if goes_off > @gap_from {
    Reliance { last: unit, alone_from: @gap_from, gap_from: goes_off }
  } else {
    Reliance { ..self, alone_from: max(@alone_from, goes_off) }
  }
}

fn stakes(setting: Setting, ahead: Stages, reliance: [Reliance]) -> List<List<Int>> {
  proved require ahead.are_of(setting) and reliance.size == setting.places.size
  claim are_stakes(result, setting, reliance)

  var at_stake = List.filled(setting.team.size, List.filled(ahead.last() + 1, 0))
  for area, known in reliance {
    invariant every unit in 0..setting.team.size {
      at_stake[unit].size == ahead.last() + 1 and every stage in 0..=ahead.last() {
        total_by(at_stake[unit], stage)
          == range_list(0, area).sum(done => if_alone(setting, reliance, done, unit, stage))
      }
    }

    if known.last is some(unit) {
      ahead.exposure[area].add_from(edit at_stake[unit], known.alone_from)
    }
  }

  for edit by_stage in at_stake { accumulate(edit by_stage) }
  at_stake
}

// Turns what's added at each stage into the total by then.
fn accumulate(edit by_stage: [Int]) {
  claim every stage in 0..by_stage.size { by_stage[stage] == total_by(old by_stage, stage) }

  var total = 0
  for edit residents in by_stage {
    total += residents
    residents = total
  }
}

// Of the residents near a post, `won` has those with no cover at each stage, and `kept` has those
// that each crew alone covers when it would arrive.
data Tally { won: List<Int>, kept: List<Int> }

fn Scorer.tally(self, setting: Setting, ahead: Stages, post: Post, arrivals: [Stage]) -> Tally {
  proved require ahead.are_of(setting) and every arrival in arrivals { arrival <= ahead.last() }
  claim result.is_of(setting, @reliance, post.areas, arrivals)

  var won = List.filled(ahead.last() + 1, 0), kept = List.filled(arrivals.size, 0)
  for done, area in post.areas {
    invariant every stage in 0..won.size {
      total_by(won, stage)
        == post.areas[..done].sum(earlier => if_gap(setting, @reliance, earlier, stage))
    }

    // The same for each crew, at the stage when it would arrive.
    invariant every unit in 0..kept.size {
      kept[unit] == post.areas[..done].sum(
        earlier => if_alone(setting, @reliance, earlier, unit, arrivals[unit])
      )
    }

    known = @reliance[area]
    ahead.exposure[area].add_from(edit won, known.gap_from)
    if known.last is some(unit) and known.alone_from <= arrivals[unit] {
      kept[unit] += ahead.exposure[area].at(arrivals[unit])
    }
  }

  accumulate(edit won)
  Tally { won, kept }
}

// How the covered total would change if `unit` got to the post at `arrival`, which is within its
// shift. It's never more than `tally.won[arrival]`.
fn Scorer.gain(self, tally: Tally, unit: Size, arrival: Stage) -> Int {
  tally.won[arrival] + tally.kept[unit] - @at_stake[unit][arrival]
}

// For each post, the moves to it that would help if they were made alone.
fn helpful_moves(setting: Setting, ahead: Stages, posts: [Post]) -> List<Shortlist> {
  proved require ahead.are_of(setting) and every post in posts { has_real_areas(post, setting) }
  claim result.size == posts.size
    and every i in 0..posts.size { result[i].is_of(setting, posts[i]) }

  scorer = Scorer.new(setting, ahead, [])
  posts.map(post => Shortlist.new(setting, ahead, scorer, post))
}

fn Shortlist.new(setting: Setting, ahead: Stages, scorer: Scorer, post: Post) -> Shortlist {
  proved require has_real_areas(post, setting) and ahead.are_of(setting)
  proved require scorer.is_of(setting, moves.standing_after(setting.team, []))
  claim result.is_of(setting, post)

  var candidates = List<Candidate>(), arrivals = List<Stage>.filled(setting.team.size, 0)
  for unit in 0..setting.team.size {
    invariant every earlier in 0..unit {
      not can_go(setting, earlier, post)
        or any candidate in candidates { candidate.unit == earlier }
    }

    if setting.held.has(unit) { continue }
    (drive, _) = moves.round_trip(setting.team[unit], post.place, setting.start) else continue
    candidates.push(Candidate { unit, post: post.place, drive })
    arrivals[unit] = ahead.at(setting.start + drive)
  }

  tally = scorer.tally(setting, ahead, post, arrivals)
  prove every next in candidates {
    worth(setting, [], next.unit, post)
      == tally.won[arrivals[next.unit]]
        + tally.kept[next.unit]
        - scorer.at_stake[next.unit][arrivals[next.unit]]
  } by {
    score_is_worth(setting, [], scorer, tally, post, arrivals, next)
  }

  candidates.retain(next => scorer.gain(tally, next.unit, arrivals[next.unit]) > 0)

  prove every unit in 0..setting.team.size {
    not is_candidate(setting, unit, post) or any next in candidates { next.unit == unit }
  }

  candidates.sort_by_int(candidate => candidate.drive.micros())
  Shortlist { candidates, arrivals }
}

data Choice { candidate: Candidate, gain: Int }

// The candidate that gains most after the `made` moves. A tie goes to the shorter drive.
fn best_next(
  setting: Setting,
  ahead: Stages,
  posts: [Post],
  shortlists: [Shortlist],
  made: [Move],
) -> Choice? {
  proved require ahead.are_of(setting)
  proved require shortlists.size == posts.size and every i in 0..posts.size {
    has_real_areas(posts[i], setting) and shortlists[i].is_of(setting, posts[i])
  }

  claim every post in posts { is_unbeaten(result, setting, made, post) }
  claim if result is some(chosen) {
    any post in posts { chosen.is_for(setting, made, post) }
  }

  scorer = Scorer.new(setting, ahead, made)
  var has_moved = List.filled(setting.team.size, false)
  for move in made { has_moved[move.unit] = true }

  var best: Choice? = none
  for number, post in posts {
    best =
      shortlists[number].best_or(best, setting, ahead, scorer, post, proof_only(made), has_moved)
  }

  best
}

// The best of these candidates, or `rival` if none beats it.
fn Shortlist.best_or(
  self,
  rival: Choice?,
  setting: Setting,
  ahead: Stages,
  scorer: Scorer,
  post: Post,
  made: ProofOnly<List<Move>>,
  has_moved: [Bool],
) -> Choice? {
  proved require @is_of(setting, post)
    and ahead.are_of(setting)
    and has_real_areas(post, setting)
    and (rival?.gain else 1) > 0
  proved require scorer.is_of(setting, moves.standing_after(setting.team, made))
  proved require has_moved.size == setting.team.size
    and every unit in 0..has_moved.size { has_moved[unit] != has_not_moved(made, unit) }
  claim is_unbeaten(result, setting, made, post)
  claim result == rival
    or (result is some(chosen)
      and chosen.is_for(setting, made, post)
      and is_better(chosen.gain, chosen.candidate.drive, rival))

  farthest = @candidates.last() else return rival
  tally = scorer.tally(setting, ahead, post, @arrivals)

  // No crew could gain more than the largest gap that there is by the last arrival.
  most = tally.won[..=@arrivals[farthest.unit]].max() else panic("there's always a first stage")
  prove every candidate in @candidates { worth(setting, made, candidate.unit, post) <= most } by {
    score_is_worth(setting, made, scorer, tally, post, @arrivals, candidate)
  }

  var best = rival
  for candidate in @candidates {
    // The rest are no nearer, so if this one couldn't win by gaining that much, none can.
    if not beats(most, candidate, best) { break }
    proof score_is_worth(setting, made, scorer, tally, post, @arrivals, candidate)
    gain = scorer.gain(tally, candidate.unit, @arrivals[candidate.unit])
    if not has_moved[candidate.unit] and beats(gain, candidate, best) {
      best = Choice { candidate, gain }
    }
  }

  prove every candidate in @candidates {
    has_moved[candidate.unit]
      or not is_better(worth(setting, made, candidate.unit, post), candidate.drive, best)
  }

  best
}

fn beats(gain: Int, candidate: Candidate, best: Choice?) -> Bool {
  rival = best else return gain > 0
  gain > rival.gain or (gain == rival.gain and candidate.drive < rival.candidate.drive)
}

// Whether `move` goes to a standby post, and is fit to suggest after the `earlier` ones.
spec fn is_option(setting: Setting, land: County, earlier: [Move], move: Move) -> Bool {
  opaque
  land.places.get(move.post.place)?.is_post == true
    and move.post.are_outward(land)
    and is_sound(setting, earlier, move)
}

// Whether nothing else would gain more than `next`, or as much by a shorter drive. If it's none,
// nothing would help at all.
spec fn is_best_option(setting: Setting, land: County, earlier: [Move], next: Move?) -> Bool {
  opaque
  every other: Move {
    if is_option(setting, land, earlier, other) {
      next is some(move)
        and (other.gain < move.gain
          or (other.gain == move.gain and other.drive_there >= move.drive_there))
    }
  }
}

// Whether each move is the best that's left, and the list only ends when none would help.
pub spec fn is_greedy(setting: Setting, land: County, listed: [Move]) -> Bool {
  every i in 0..=listed.size { is_best_option(setting, land, listed[..i], listed.get(i)) }
}

fn next_move(
  setting: Setting,
  land: County,
  ahead: Stages,
  posts: [Post],
  shortlists: [Shortlist],
  made: [Move],
) -> Move? {
  proved require identical(setting.places, land.places) and land.has_posts(posts, setting.target)
  proved require ahead.are_of(setting)
    and shortlists.size == posts.size
    and every i in 0..posts.size { shortlists[i].is_of(setting, posts[i]) }
  claim if result is some(move) { is_option(setting, land, made, move) }
  claim is_best_option(setting, land, made, result)

  best = best_next(setting, ahead, posts, shortlists, made)
  proof no_sound_move_is_better(setting, land, posts, made, best)
  chosen = try best
  post = land.drives_from(chosen.candidate.post)
  proof choice_passes(setting, land, posts, made, chosen, post)

  move = moves.vet(setting, made, chosen.candidate.unit, post) else scores_disagree()
  move
}

// Each caller has to prove that it never gets here.
fn scores_disagree() -> never {
  proved require false

  panic("the scorer only proposes sound moves")
}

pub fn plan(setting: Setting, land: County, posts: [Post]) -> List<Move> {
  proved require identical(setting.places, land.places) and land.has_posts(posts, setting.target)
  claim every i in 0..result.size { is_sound(setting, result[..i], result[i]) }
  claim every move in result {
    move.post.are_outward(land) and land.places.get(move.post.place)?.is_post == true
  }

  claim is_greedy(setting, land, result)

  // If no shift changes while crews are on their way, the whole plan never leaves fewer people
  // covered.
  claim if result.all(move => moves.outruns_shift_changes(setting, move)) {
    covered_at(setting, result, setting.start)
      >= covered_at(setting, [], setting.start) + result.size
  }

  ahead = Stages.new(setting)
  shortlists = helpful_moves(setting, ahead, posts)
  var made = List<Move>()
  while next_move(setting, land, ahead, posts, shortlists, made) is some(move) {
    invariant every i in 0..made.size {
      is_option(setting, land, made[..i], made[i])
        and is_best_option(setting, land, made[..i], made[i])
    }

    proof moves.steady_until_arrival(setting, made, move)
    made.push(move)
  }

  made
}
