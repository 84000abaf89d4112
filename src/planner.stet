// Chooses standby moves, by taking the one that gains most until none is left.
import ./county { County, Drives, Place, PlaceId, Post }
import ./coverage
import ./moves { Move, Setting, covered_at, is_sound }
import ./units { Unit }

// A time, as the number of the team's shifts that have ended by then. Nothing else about an arrival
// affects a move's gain.
type Stage = Size

fn shift_ends(team: [Unit]) -> List<Moment> { team.map(unit => unit.crew.duty.shift_end).sorted() }

fn stage_at(sorted_ends: [Moment], at: Moment) -> Stage {
  sorted_ends.partition_point(end => end <= at)
}

// A crew, and a post that it could get to and back from in time.
data Candidate { unit: Size, post: PlaceId, drive: Duration }

// The candidates for one post, shortest drive first, and the stage at which each crew would arrive.
data Shortlist { candidates: List<Candidate>, arrivals: List<Stage> }

// Of the crews in reach of an area, `last` is the one that goes off last. The area has no other
// from `alone_from`, and none at all from `gap_from`.
data Reliance { last: Size? = none, alone_from: Stage = 0, gap_from: Stage = 0 }

// Scores many moves at once, which `moves.vet` would be too slow for. `at_stake` has the residents
// that each crew alone covers, at each stage of its shift.
type Scorer { reliance: List<Reliance>, at_stake: List<List<Int>> }

fn Scorer.new(setting: Setting, made: [Move]) -> Scorer {
  ends = shift_ends(setting.team)
  var reliance = List.filled(setting.places.size, Reliance {})
  for unit, station in moves.stations_after(setting.team, made) {
    goes_off = stage_at(ends, setting.team[unit].crew.duty.shift_end)
    for area, edit known in reliance {
      if not coverage.reaches(station, area, setting.target) { continue }
      if goes_off > known.gap_from {
        known = Reliance { last: unit, alone_from: known.gap_from, gap_from: goes_off }
      } else {
        known.alone_from = max(known.alone_from, goes_off)
      }
    }
  }

  var at_stake = List.filled(ends.size, List.filled(ends.size + 1, 0))
  for area, known in reliance {
    if known.last is some(unit) {
      at_stake[unit][known.alone_from] += setting.places[area].population
    }
  }

  for edit by_stage in at_stake { accumulate(edit by_stage) }
  Scorer { reliance, at_stake }
}

// Turns what's added at each stage into the total by then.
fn accumulate(edit by_stage: [Int]) {
  var total = 0
  for edit residents in by_stage {
    total += residents
    residents = total
  }
}

// Of the residents near a post, `won` has those with no cover at each stage, and `kept` has those
// that each crew alone covers when it would arrive.
data Tally { won: List<Int>, kept: List<Int> }

fn Scorer.tally(self, places: [Place], post: Post, arrivals: [Stage]) -> Tally {
  var won = List.filled(arrivals.size + 1, 0), kept = List.filled(arrivals.size, 0)
  for area in post.areas {
    known = @reliance[area]
    won[known.gap_from] += places[area].population
    if known.last is some(unit) and known.alone_from <= arrivals[unit] {
      kept[unit] += places[area].population
    }
  }

  accumulate(edit won)
  Tally { won, kept }
}

// How the covered total would change if `unit` got to the post at `arrival`, which is within its
// shift. It's never more than `tally.won[arrival]`.
fn Scorer.gain(self, tally: Tally, unit: Size, arrival: Stage) -> Int {
  tally.won[arrival] + tally.kept[unit] - @at_stake[unit][arrival]
}

// For each post, the moves to it that would help if they were made alone.
fn helpful_moves(setting: Setting, posts: [Post]) -> List<Shortlist> {
  (scorer, ends) = (Scorer.new(setting, []), shift_ends(setting.team))
  posts.map(post => {
    var candidates = List<Candidate>(), arrivals = List<Stage>.filled(ends.size, 0)
    for unit in 0..setting.team.size {
      (drive, _) = moves.round_trip(setting.team[unit], post.place, setting.start) else continue
      candidates.push(Candidate { unit, post: post.place, drive })
      arrivals[unit] = stage_at(ends, setting.start + drive)
    }

    tally = scorer.tally(setting.places, post, arrivals)
    candidates.retain(next => scorer.gain(tally, next.unit, arrivals[next.unit]) > 0)
    candidates.sort_by_int(candidate => candidate.drive.ms())
    Shortlist { candidates, arrivals }
  })
}

// The candidate that gains most after the `made` moves. A tie goes to the shorter drive.
fn best_next(setting: Setting, posts: [Post], shortlists: [Shortlist], made: [Move]) -> Candidate? {
  scorer = Scorer.new(setting, made)
  var has_moved = List.filled(setting.team.size, false)
  for move in made { has_moved[move.unit] = true }

  var best: Candidate? = none, best_gain = 0
  for number, post in posts {
    Shortlist { candidates, arrivals } = shortlists[number]
    farthest = candidates.last() else continue
    tally = scorer.tally(setting.places, post, arrivals)

    // Gaps only grow as shifts end, so no crew could gain more than this.
    most = tally.won[arrivals[farthest.unit]]
    for candidate in candidates {
      // The rest are no nearer, so if this one couldn't win by gaining that much, none can.
      if not beats(most, candidate, best_gain, best) { break }
      gain = scorer.gain(tally, candidate.unit, arrivals[candidate.unit])
      if not has_moved[candidate.unit] and beats(gain, candidate, best_gain, best) {
        (best, best_gain) = (candidate, gain)
      }
    }
  }

  best
}

fn beats(gain: Int, candidate: Candidate, best_gain: Int, best: Candidate?) -> Bool {
  gain > best_gain or (gain == best_gain and best is some(rival) and candidate.drive < rival.drive)
}

pub fn plan(setting: Setting, land: County, posts: [Post]) -> List<Move> {
  claim every i in 0..result.size { is_sound(setting, result[..i], result[i]) }
  claim every move in result { move.post.are_outward(land) }

  // If no shift ends while crews are on their way, the whole plan never leaves fewer people
  // covered.
  claim if result.all(move => moves.outruns_shift_ends(setting, move)) {
    covered_at(setting, result, setting.start)
      >= covered_at(setting, [], setting.start) + result.size
  }

  shortlists = helpful_moves(setting, posts)
  var made = List<Move>()
  while best_next(setting, posts, shortlists, made) is some(next) {
    invariant if made.all(move => moves.outruns_shift_ends(setting, move)) {
      covered_at(setting, made, setting.start) >= covered_at(setting, [], setting.start) + made.size
    }

    move = moves.vet(setting, made, next.unit, land.drives_from(next.post))
      else panic("the scorer only proposes sound moves")
    proof moves.steady_until_arrival(setting, made, move)
    made.push(move)
  }

  made
}
