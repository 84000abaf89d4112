import random
import ./county { Road }
import ./crews { Duty, CoverCrew }
import ./reach
import ./samples { Member, Minutes, Relief, Sketch, crew, expected_crew, moment, on_shift, valley }
import ./units

// Each move's crew, post and gain.
fn planned(
  land: County,
  free: [CoverCrew],
  target: Duration,
  expected: [CoverCrew] = [],
  held: [Size] = [],
) -> List<(Int, Int, Int)> {
  (team, relief) = (units.locate(free, land), reach.find(land, expected, target))
  setting = Setting { places: land.places, team, held, relief, start: moment("12:00"), target }
  plan(setting, land, land.posts(target))
    .map(move => (Int(move.unit), Int(move.post.place), move.gain))
}

test "spare crews are spread over the gaps, largest first" {
  free = [crew("M1", 0, 0, 480), crew("M2", 0, 0, 480), crew("M3", 0, 0, 480)]
  expect planned(valley(), free, 8m) == [(0, 3, 4000), (1, 1, 30)]
}

test "the crew with time to return is the one that's sent" {
  expect planned(valley(), [crew("M1", 1, 1, 30), crew("M2", 0, 0, 41)], 8m) == [(1, 3, 4000)]
}

test "a held crew's gap goes to another crew" {
  free = [crew("M1", 0, 0, 480), crew("M2", 0, 0, 480), crew("M3", 0, 0, 480)]
  expect planned(valley(), free, 8m, held: [0]) == [(1, 3, 4000), (2, 1, 30)]
  expect planned(valley(), free, 8m, held: [0, 1]) == [(2, 3, 4000)]
  expect planned(valley(), free, 8m, held: [0, 1, 2]).is_empty()
}

test "there are no moves with no crews, or no gaps" {
  expect planned(valley(), [], 8m).is_empty()
  expect planned(valley(), [crew("M1", 1, 1, 480), crew("M2", 3, 3, 480)], 8m).is_empty()
}

test "a near crew is sent to a gap that relief will have closed before a far one could arrive" {
  free = [crew("M1", 0, 0, 480), crew("M2", 2, 2, 480), crew("M3", 1, 1, 480)]
  expect planned(valley(), free, 8m, [expected_crew("M4", 3, 11, 480)]) == [(1, 3, 4000)]
  expect planned(valley(), free, 8m, [expected_crew("M4", 3, 10, 480)]).is_empty()
  expect planned(valley(), free, 8m, [expected_crew("M4", 3, 10, 20)]) == [(0, 3, 4000)]
}

// The slow model tries every crew at every post, and counts afresh who is covered when it arrives.
fn model_plan(
  sketch: Sketch,
  team: [Member],
  relief: [Relief],
  held: [Size],
  target: Minutes,
) -> List<(Int, Int, Int)> {
  minutes = sketch.minutes()
  var moved = copy team, made = List<(Int, Int, Int)>()
  loop {
    var options = List<(Int, Int, Int, Int)>()
    for unit, member in team {
      for post in 0..6 {
        var alone = copy team, next = copy moved
        (alone[unit].place, next[unit].place) = (post, post)
        drive = minutes[member.place][post]
        gain = sketch.covered(on_shift(next, relief, 1m * drive), target)
          - sketch.covered(on_shift(moved, relief, 1m * drive), target)
        is_fit = sketch.posts[post]
          and not held.has(unit)
          and not made.any(earlier => earlier.0 == unit)
          and drive + minutes[post][member.base] < member.remaining
          and sketch.covered(on_shift(alone, relief, 1m * drive), target)
            > sketch.covered(on_shift(team, relief, 1m * drive), target)
        if is_fit and gain > 0 { options.push((-gain, drive, post, unit)) }
      }
    }

    (loss, _, post, unit) = options.min() else return made
    made.push((unit, post, -loss))
    moved[unit].place = post
  }
}

test "the plan agrees with the slow model" (
  drawn: Sketch,
  ring: [Minutes; 6],
  team: [Member; 4],
  shifts: [Relief; 3],
  is_held: [Bool; 4],
  target: Minutes,
) {
  sketch = if each(false, true) { drawn.with_ring(ring) } else { drawn }
  free = team.map(member => crew("M", member.place, member.base, member.remaining))
  relief = shifts.first_items(each(0, 1, 3))
  expected =
    relief.map(shift => expected_crew("R", shift.base, shift.start, shift.start + shift.length))
  has_holds = each(false, true)
  held = List.filled_by(4, unit => Size(unit)).filter(unit => has_holds and is_held[unit])
  expect planned(sketch.county(), free, 1m * target, expected, held)
    == model_plan(sketch, team, relief, held, target)
}

// A ring of one-way roads with shortcuts. Times are in steps of 30 s, so that there are many ties.
fn drawn_county(edit rng: random.Rng, size: Size) -> County {
  var places = List<Place>(), roads = List<Road>()
  for from in 0..size {
    population = rng.choice([0, 10, 10, 25, 700, u32.max_value()]) else panic("it has choices")
    places.push(Place { name: "P{from}", population, is_post: rng.below(4) > 0 })
    for to in [(from + 1) % size, rng.below(size)] {
      roads.push(Road { from, to, milliseconds: u32(30_000 * rng.below(12)) })
    }
  }

  County.new(places, roads)
}

// Puts every crew and post to the proved check at each step, and uses no quick scores.
fn vetted_plan(setting: Setting, land: County) -> List<Move> {
  posts = List
    .filled_by(land.places.size, place => land.drives_from(place))
    .filter(post => land.places[post.place].is_post)
  var made = List<Move>()
  loop {
    var options = List<Move>()
    for post in posts {
      for unit in 0..setting.team.size {
        if moves.vet(setting, made, unit, post) is some(move) { options.push(move) }
      }
    }

    made.push(options.min_by(move => (-move.gain, move.drive_there)) else return made)
  }
}

test "in larger counties, the plan is the one that the check alone would give" (seed: u64) {
  var rng = random.new(seed)
  size = 7 + rng.below(34)
  land = drawn_county(edit rng, size)

  // The crews start in a few places, so that most have a move, and many go off during the drives.
  var free = List<CoverCrew>()
  for number in 0..5 + rng.below(10) {
    shift_end = moment("12:00") + 30s * (1 + rng.below(if rng.below(2) == 0 { 30 } else { 120 }))
    duty = Duty { place: rng.below(5), base: rng.below(size), shift_end }
    free.push(CoverCrew { name: "M{number}", duty })
  }

  (team, target) = (units.locate(free, land), 30s * rng.below(14))
  expected = List.filled_by(each(0, 8), _ => {
    start = 1 + rng.below(15)
    expected_crew("R", rng.below(size), start, start + 1 + rng.below(15))
  })

  relief = reach.find(land, expected, target)
  held = List.filled_by(each(0, 3), _ => Size(rng.below(team.size)))
  setting = Setting { places: land.places, team, held, relief, start: moment("12:00"), target }
  expect plan(setting, land, land.posts(target)) == vetted_plan(setting, land)
}
