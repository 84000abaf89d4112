// Chooses standby moves, by taking the one that gains most until none is left.
import ./county { County, Drives, Place, PlaceId, Post }
import ./coverage
import ./moves { Move, Setting, covered_after, is_sound }

// A crew, and a post that it could get to and back from in time.
data Candidate { unit: Size, post: PlaceId, drive: Duration }

// Which crews an area depends on.
type Reliance = nobody | only(Size) | several

// Scores many moves at once, which `coverage.total` would be too slow for. `at_stake` has the
// residents that each crew alone covers.
type Scorer { reliance: List<Reliance>, at_stake: List<Int> }

fn Scorer.new(places: [Place], stations: [Drives], target: Duration) -> Scorer {
  var reliance = List<Reliance>.filled(places.size, :nobody)
  for unit, station in stations {
    for area in 0..places.size {
      if coverage.reaches(station, area, target) {
        reliance[area] = if reliance[area] is :nobody { :only(unit) } else { :several }
      }
    }
  }

  var at_stake = List.filled(stations.size, 0)
  for area, place in places {
    if reliance[area] is :only(unit) { at_stake[unit] += place.population }
  }

  Scorer { reliance, at_stake }
}

// Of the residents near a post, `won` have no cover, and `kept` has those that each crew alone
// covers.
data Tally { won: Int, kept: List<Int> }

fn Scorer.tally(self, places: [Place], post: Post) -> Tally {
  var won = 0, kept = List.filled(@at_stake.size, 0)
  for area in post.areas {
    match @reliance[area] {
      :nobody => won += places[area].population
      :only(unit) => kept[unit] += places[area].population
      :several => {}
    }
  }

  Tally { won, kept }
}

// How the covered total would change if `unit` went to the post. It's never more than `tally.won`.
fn Scorer.gain(self, tally: Tally, unit: Size) -> Int {
  tally.won + tally.kept[unit] - @at_stake[unit]
}

// For each post, the moves to it that would help if they were made alone, shortest drive first.
fn helpful_moves(setting: Setting, posts: [Post]) -> List<List<Candidate>> {
  scorer = Scorer.new(setting.places, moves.stations_after(setting.team, []), setting.target)
  posts.map(post => {
    tally = scorer.tally(setting.places, post)
    var found = List<Candidate>()
    for unit in 0..setting.team.size {
      if scorer.gain(tally, unit) <= 0 { continue }
      (drive, _) = moves.round_trip(setting.team[unit], post.place, setting.start) else continue
      found.push(Candidate { unit, post: post.place, drive })
    }

    found.sort_by_int(candidate => candidate.drive.ms())
    found
  })
}

// The candidate that gains most after the `made` moves. A tie goes to the shorter drive.
fn best_next(
  setting: Setting,
  posts: [Post],
  candidates: [List<Candidate>],
  made: [Move],
) -> Candidate? {
  scorer = Scorer.new(setting.places, moves.stations_after(setting.team, made), setting.target)
  var has_moved = List.filled(setting.team.size, false)
  for move in made { has_moved[move.unit] = true }

  var best: Candidate? = none, best_gain = 0
  for number, post in posts {
    if candidates[number].is_empty() { continue }
    tally = scorer.tally(setting.places, post)
    for candidate in candidates[number] {
      // The rest are no nearer, so if this one couldn't win by gaining all it might, none can.
      if not beats(tally.won, candidate, best_gain, best) { break }
      gain = scorer.gain(tally, candidate.unit)
      if not has_moved[candidate.unit] and beats(gain, candidate, best_gain, best) {
        (best, best_gain) = (candidate, gain)
      }
    }
  }

  best
}

fn beats(gain: Int, candidate: Candidate, best_gain: Int, best: Candidate?) -> Bool {
  gain > best_gain or (gain == best_gain and best is some(rival) and candidate.drive < rival.drive)
}

pub fn plan(setting: Setting, land: County, posts: [Post]) -> List<Move> {
  claim every i in 0..result.size { is_sound(setting, result[..i], result[i]) }

  // Following the whole plan never leaves fewer people covered.
  claim covered_after(setting, result) >= covered_after(setting, []) + result.size

  candidates = helpful_moves(setting, posts)
  var made = List<Move>()
  while best_next(setting, posts, candidates, made) is some(next) {
    move = moves.vet(setting, made, next.unit, land.drives_from(next.post))
      else panic("the scorer only proposes sound moves")
    made.push(move)
  }

  made
}
