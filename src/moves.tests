import ./crews { CoverCrew }
import ./samples { crew, expected_crew, moment, valley }

// Vets each crew's move to a place in turn, and returns the gains, with none for a refusal.
fn gains(
  free: [CoverCrew],
  wanted: [(Size, PlaceId)],
  expected: [CoverCrew] = [],
  held: [Size] = [],
) -> List<Int?> {
  land = valley()
  team = units.locate(free, land)
  relief = reach.find(land, expected, 8m)
  setting = Setting { places: land.places, team, held, relief, start: moment("12:00"), target: 8m }
  var made = List<Move>(), found = List<Int?>()
  for (unit, place) in wanted {
    vetted = vet(setting, made, unit, land.drives_from(place))
    found.push(vetted?.gain)
    if vetted is some(move) { made.push(move) }
  }

  found
}

test "a move's gain is less the residents that it leaves behind" {
  expect gains([crew("M1", 0, 0, 480)], [(0, 3)]) == [2800]
  expect gains([crew("M1", 0, 0, 480), crew("M2", 0, 0, 480)], [(0, 3)]) == [4000]
}

test "a move that gains nothing, or loses, is refused" {
  expect gains([crew("M1", 1, 1, 480)], [(0, 1), (0, 0), (0, 2)]) == [none, none, none]
}

test "the crew has to be back at its base before its shift ends, and not as it ends" {
  expect gains([crew("M1", 0, 0, 40)], [(0, 3)]) == [none]
  expect gains([crew("M1", 0, 0, 41)], [(0, 3)]) == [2800]
  expect gains([crew("M1", 0, 3, 21)], [(0, 3)]) == [2800]
}

test "a crew moves once, and two aren't sent to the same gap" {
  free = [crew("M1", 0, 0, 480), crew("M2", 0, 0, 480)]
  expect gains(free, [(0, 3), (0, 1), (1, 3), (1, 1)]) == [4000, none, none, 30]
}

test "a move that only helps after another is refused, since it may be made alone" {
  free = [crew("M1", 0, 0, 480), crew("M2", 2, 2, 480)]
  expect gains(free, [(0, 3), (1, 1)]) == [3000, none]
}

test "a held crew can't be moved, and still covers those that another crew leaves" {
  free = [crew("M1", 0, 0, 480), crew("M2", 0, 0, 480)]
  expect gains(free, [(0, 3), (1, 3)], held: [0]) == [none, 4000]
}

test "a relief crew counts if it's on shift when the move arrives" {
  // The drive from Ash to Dale takes 20 minutes.
  (start, end, is_on) = each((1, 480, true), (20, 21, true), (21, 480, false), (1, 20, false))
  free = [crew("M1", 0, 0, 480)]
  expect gains(free, [(0, 3)], [expected_crew("M2", 0, start, end)])
    == [if is_on { 4000 } else { 2800 }]
  expect gains(free, [(0, 3)], [expected_crew("M2", 3, start, end)])
    == [if is_on { none } else { 2800 }]
}
