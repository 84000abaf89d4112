import ./samples { Minutes, Sketch, Spot, valley }

test "residents count once, however many crews are near" {
  land = valley()
  stations = [0, 1, 1].map(place => land.drives_from(place))
  expect depths(land.places, stations, 8m) == [3, 3, 2, 0]
  expect total(land.places, stations, 8m) == 1230
}

test "a drive of exactly the target is within it" {
  land = valley()
  expect total(land.places, [land.drives_from(3)], 10m) == 4030
  expect total(land.places, [land.drives_from(3)], 10m - 1ms) == 4000
}

test "cover agrees with the slow model" (sketch: Sketch, spots: List<Spot>, target: Minutes) {
  land = sketch.county()
  minutes = sketch.minutes()
  stations = spots.map(spot => land.drives_from(spot))
  expected = List.filled_by(6, area => spots.count(spot => minutes[spot][area] <= target))
  expect depths(land.places, stations, 1m * target) == expected
  expect total(land.places, stations, 1m * target) == sketch.covered(spots, target)
}
