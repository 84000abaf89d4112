// Chooses standby moves, by taking the one that gains most until none is left.
import ./county { County, Drives, Place, Post }
import ./coverage
import ./moves { Move, Setting, covered_after, is_sound }

// A crew, and a position in the list of posts that it could get to and back from in time.
data Candidate { unit: Size, post: Size, drive: Duration }

// Which crews an area depends on.
type Reliance = nobody | only(Size) | several

// Scores many moves at once, which `coverage.total` would be too slow for. `at_stake` has the
// residents that each crew alone covers.
type Scorer { reliance: List<Reliance>, at_stake: List<Int> }

fn Scorer.new(places: [Place], stations: [Drives], target: Duration) -> Scorer {
  var reliance = List<Reliance>.filled(places.size, :nobody)
  for unit, station in stations {
    for area in 0..places.size {
      if coverage.reaches(station, area, target) {
        reliance[area] = if reliance[area] is :nobody { :only(unit) } else { :several }
      }
    }
  }

  var at_stake = List.filled(stations.size, 0)
  for area, place in places {
    if reliance[area] is :only(unit) { at_stake[unit] += place.population }
  }

  Scorer { reliance, at_stake }
}

// How the covered total would change if each crew went to `post`.
fn Scorer.gains(self, places: [Place], post: Post) -> List<Int> {
  var won = 0, kept = List.filled(@at_stake.size, 0)
  for area in post.areas {
    match @reliance[area] {
      :nobody => won += places[area].population
      :only(unit) => kept[unit] += places[area].population
      :several => {}
    }
  }

  List.filled_by(kept.size, unit => won + kept[unit] - @at_stake[unit])
}

// The moves that would help if they were made alone, in order of their posts.
fn helpful_moves(setting: Setting, posts: [Post]) -> List<Candidate> {
  scorer = Scorer.new(setting.places, moves.stations_after(setting.team, []), setting.target)
  var found = List<Candidate>()
  for number, post in posts {
    for unit, gain in scorer.gains(setting.places, post) {
      if gain > 0
          and moves.round_trip(setting.team[unit], post.place, setting.start) is some((drive, _)) {
        found.push(Candidate { unit, post: number, drive })
      }
    }
  }

  found
}

// The candidate that gains most after the `made` moves. A tie goes to the shorter drive.
fn best_next(setting: Setting, posts: [Post], candidates: [Candidate], made: [Move]) -> Candidate? {
  scorer = Scorer.new(setting.places, moves.stations_after(setting.team, made), setting.target)
  var best: Candidate? = none, best_gain = 0
  for at_one_post in candidates.chunks_by(candidate => candidate.post) {
    gains = scorer.gains(setting.places, posts[at_one_post[0].post])
    for candidate in at_one_post {
      gain = gains[candidate.unit]
      if gain > best_gain
          or (gain == best_gain and best is some(rival) and candidate.drive < rival.drive) {
        (best, best_gain) = (candidate, gain)
      }
    }
  }

  best
}

pub fn plan(setting: Setting, land: County, posts: [Post]) -> List<Move> {
  claim every i in 0..result.size { is_sound(setting, result[..i], result[i]) }

  // Following the whole plan never leaves fewer people covered.
  claim covered_after(setting, result) >= covered_after(setting, []) + result.size

  var candidates = helpful_moves(setting, posts), made = List<Move>()
  while best_next(setting, posts, candidates, made) is some(next) {
    invariant every i in 0..made.size { is_sound(setting, made[..i], made[i]) }
    invariant covered_after(setting, made) >= covered_after(setting, []) + made.size

    move = moves.vet(setting, made, next.unit, land.drives_from(posts[next.post].place))
      else panic("the scorer only proposes sound moves")
    made.push(move)
    candidates.retain(candidate => candidate.unit != next.unit)
  }

  made
}
