// What it means to be able to drive from one place to another, and a search for the quickest ways.
// lib/graph has a search too, but nothing is proved of it with a limit or with 0-minute roads.
part proofs/routes

import ./county { PlaceId, Road }

pub spec data Route { legs: List<Road> }

// Each leg is one of the `roads`, taken in its own direction, and starts where the last one ended.
spec fn is_route(roads: [Road], legs: [Road], from: Int, to: Int) -> Bool {
  if legs.is_empty() { return from == to }
  legs[0].from == from
    and legs[legs.size - 1].to == to
    and every leg in legs { roads.has(leg) }
    and every i in 1..legs.size { legs[i - 1].to == legs[i].from }
}

spec fn micros_along(legs: [Road]) -> Int { legs.sum(leg => 1000 * Int(leg.milliseconds)) }

// Whether some route takes no more than `micros` microseconds.
pub spec fn can_drive(roads: [Road], from: Int, to: Int, micros: Int) -> Bool {
  opaque
  any route: Route {
    is_route(roads, route.legs, from, to) and micros_along(route.legs) <= micros
  }
}

pub fn turned(road: Road) -> Road { Road { ..road, from: road.to, to: road.from } }

// So a search along turned roads finds the drives to a place.
pub proof fn turning_swaps_ends(roads: [Road]) {
  claim every from: Int, to: Int, micros: Int {
    can_drive(roads.map(turned), from, to, micros) == can_drive(roads, to, from, micros)
  } by {
    can_turn_back(roads, roads.map(turned), to, from, micros)
  }
}

// The roads that leave each place.
pub type Network { exits: List<List<Road>> }

pub spec fn Network.is_of(self, place_count: Int, roads: [Road]) -> Bool {
  @exits.size == place_count
    and every road in roads {
      road.from < place_count and road.to < place_count and @exits[road.from].has(road)
    }
    and every place in 0..place_count {
      every road in @exits[place] { road.from == place and roads.has(road) }
    }
}

pub fn Network.new(place_count: Size, roads: [Road]) -> Network {
  require roads.all(road => road.from < place_count and road.to < place_count)
  claim result.is_of(place_count, roads)

  var exits = List.filled(place_count, List<Road>())
  for road in roads { exits[road.from].push(road) }

  Network { exits }
}

const unreached = Int.max_value()

// A place whose exits have yet to be tried, and how long it took to get there.
data Stop { micros: Int, place: PlaceId }

// It can be run many times, and each run only costs as much as it reaches.
pub type Search { best: List<Int>, pub readonly reached: List<PlaceId> = [] }
  claim @reached.all_distinct(place => place)
  claim every place in @reached { place < @best.size and @best[place] != unreached }
  claim every place in 0..@best.size {
    @best[place] == unreached or (@reached.has(place) and 0 <= @best[place] <= 1 << 60)
  }

pub fn Search.new(place_count: Size) -> Search {
  Search { best: List.filled(place_count, unreached) }
}

// How long the last run took to get to `place`, if it did.
pub fn Search.time(self, place: PlaceId) -> Duration? {
  Duration.checked_from_micros(try @best.get(place))
}

fn Search.clear(edit self) {
  claim @best.size == old @best.size and every micros in @best { micros == unreached }

  for place in @reached { @best[place] = unreached }
  @reached.clear()
}

// Notes a quicker way to a place.
fn Search.arrive(edit self, edit queue: Heap<Stop>, stop: Stop) {
  proved require 0 <= stop.micros <= 1 << 60
  claim stop.place < @best.size and @best == (old @best).with_item_at(stop.place, stop.micros)
  claim every other: Stop {
    queue.items().has(other) == (other == stop or (old queue).items().has(other))
  }

  if @best[stop.place] == unreached { @reached.push(stop.place) }
  @best[stop.place] = stop.micros
  queue.push(stop, (a, b) => a.micros < b.micros)
}

fn nearest(edit queue: Heap<Stop>) -> Stop? {
  claim every other: Stop {
    (old queue).items().has(other) == (other == result or queue.items().has(other))
  }

  claim if result is none { queue.items().is_empty() }

  queue.pop((a, b) => a.micros < b.micros)
}

// Finds the quickest drive from `start` to each place that's within `limit`, by Dijkstra's method.
pub fn Search.run(
  edit self,
  network: Network,
  roads: ProofOnly<List<Road>>,
  start: PlaceId,
  limit: Duration,
) {
  proved require network.is_of(@best.size, roads)
  claim @best.size == old @best.size

  // No route is quicker than the time that it gives, and some route is as quick.
  claim every place: PlaceId, allowed: Duration {
    if allowed <= limit {
      (@time(place) is some(time) and time <= allowed)
        == can_drive(roads, start, place, allowed.micros())
    }
  }

  claim every place: PlaceId {
    @reached.has(place) == can_drive(roads, start, place, limit.micros())
  }

  @clear()
  most = limit.micros()
  var queue = Heap<Stop>()
  if most >= 0 { @arrive(edit queue, Stop { micros: 0, place: start }) }
  proof can_stay(roads, start)
  while nearest(edit queue) is some(stop) {
    invariant @best.size == old @best.size and (most < 0 or @best.get(start) == 0)

    // Every time is a real route's, and once the queue is empty no road is a shortcut. So the order
    // of the queue only matters for speed.
    invariant are_drivable(@best, roads, start, most)
    invariant every queued in queue.items() { queued.micros <= most }
    invariant every place in 0..@best.size {
      is_tried_or_queued(@best, network, queue, place, most)
    }

    if stop.micros != @best[stop.place] { continue }
    for done, road in network.exits[stop.place] {
      invariant @best.size == old @best.size
        and (most < 0 or @best.get(start) == 0)
        and @best[stop.place] == stop.micros
      invariant are_drivable(@best, roads, start, most)
      invariant every queued in queue.items() { queued.micros <= most }
      invariant every place in 0..@best.size {
        place == stop.place or is_tried_or_queued(@best, network, queue, place, most)
      }

      invariant every exit in network.exits[stop.place][..done] {
        is_no_shortcut(@best, exit, most)
      }

      micros = stop.micros + 1000 * Int(road.milliseconds)
      proof can_go_on(roads, start, road, stop.micros)
      if micros <= most and micros < @best[road.to] {
        @arrive(edit queue, Stop { micros, place: road.to })
      }
    }
  }

  prove every road in roads { is_no_shortcut(@best, road, most) }
  proof are_quickest(@best, roads, start, most)
}
