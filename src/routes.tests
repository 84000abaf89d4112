import ./samples { Minutes, Sketch, Spot }

type Limit = Int where -1 <= it <= 30

test "a search that's run again and again agrees with the slow model" (
  drawn: Sketch,
  ring: [Minutes; 6],
  runs: List<(Spot, Limit)>,
) {
  sketch = if each(false, true) { drawn.with_ring(ring) } else { drawn }
  (roads, minutes) = (sketch.county().roads, sketch.minutes())
  network = Network.new(6, roads)
  var search = Search.new(6)
  for (start, limit) in runs {
    search.run(network, proof_only(roads), start, 1m * limit)
    for place in 0..6 {
      is_near = minutes[start][place] <= limit
      expect search.time(place) == if is_near { 1m * minutes[start][place] } else { none }
      expect search.reached.count(found => found == place) == Int(is_near)
    }
  }
}
