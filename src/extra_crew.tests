import ./coverage
import ./samples { Minutes, Sketch, Spot }

test "the extra crew goes where the slow model gains most" (
  sketch: Sketch,
  spots: List<Spot>,
  target: Minutes,
) {
  land = sketch.county()
  few = spots.first_items(3)
  depths = coverage.depths(land.places, few.map(spot => land.drives_from(spot)), 1m * target)

  var expected: Posting? = none
  for post in 0..6 {
    gain = sketch.covered(few + [Spot(post)], target) - sketch.covered(few, target)
    if sketch.posts[post] and gain > (expected?.gain else 0) {
      expected = Posting { place: post, gain }
    }
  }

  expect best(land.places, land.posts(1m * target), depths) == expected
}
