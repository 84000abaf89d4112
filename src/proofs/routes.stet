// Why the search finds the quickest routes.
part of routes

// Each time that's been found is that of a real route, and is within the limit.
spec fn are_drivable(best: [Int], roads: [Road], start: Int, most: Int) -> Bool {
  every place in 0..best.size {
    best[place] == unreached
      or (best[place] <= most and can_drive(roads, start, place, best[place]))
  }
}

spec fn is_no_shortcut(best: [Int], road: Road, most: Int) -> Bool {
  micros = (best.get(road.from) else unreached) + 1000 * Int(road.milliseconds)
  micros > most or (road.to < best.size and best[road.to] <= micros)
}

spec fn is_tried_or_queued(
  best: [Int],
  network: Network,
  queue: Heap<Stop>,
  place: PlaceId,
  most: Int,
) -> Bool {
  place < best.size
    and place < network.exits.size
    and (any stop in queue.items() { stop.place == place and stop.micros == best[place] }
      or every road in network.exits[place] { is_no_shortcut(best, road, most) })
}

proof fn can_stay(roads: [Road], place: Int) {
  claim can_drive(roads, place, place, 0)

  can_take(roads, Route { legs: [] }, place, place, 0)
}

proof fn can_take(roads: [Road], route: Route, from: Int, to: Int, micros: Int) {
  require is_route(roads, route.legs, from, to) and micros_along(route.legs) <= micros
  claim can_drive(roads, from, to, micros)
}

proof fn can_go_on(roads: [Road], start: Int, road: Road, micros: Int) {
  require roads.has(road) and can_drive(roads, start, road.from, micros)
  claim can_drive(roads, start, road.to, micros + 1000 * Int(road.milliseconds))

  prove every route: Route {
    if is_route(roads, route.legs, start, road.from) and micros_along(route.legs) <= micros {
      can_drive(roads, start, road.to, micros + 1000 * Int(road.milliseconds))
    }
  } by {
    can_take(
      roads,
      Route { legs: route.legs + [road] },
      start,
      road.to,
      micros + 1000 * Int(road.milliseconds),
    )
  }
}

// If no one road is a shortcut, then no route is.
proof fn no_route_is_quicker(
  best: [Int],
  roads: [Road],
  legs: [Road],
  start: Int,
  to: Int,
  most: Int,
) {
  require most < 0 or best.get(start) == 0
  require every road in roads { is_no_shortcut(best, road, most) }
  require is_route(roads, legs, start, to) and micros_along(legs) <= most
  claim 0 <= to < best.size and best[to] <= micros_along(legs)

  if legs.last() is some(last) {
    no_route_is_quicker(best, roads, legs[..legs.size - 1], start, last.from, most)
  }
}

proof fn is_quickest(best: [Int], roads: [Road], start: Int, to: Int, micros: Int, most: Int) {
  require micros <= most < unreached and (most < 0 or best.get(start) == 0)
  require are_drivable(best, roads, start, most)
    and every road in roads { is_no_shortcut(best, road, most) }
  claim can_drive(roads, start, to, micros) == (0 <= to < best.size and best[to] <= micros)

  prove every route: Route {
    if is_route(roads, route.legs, start, to) and micros_along(route.legs) <= micros {
      0 <= to < best.size and best[to] <= micros
    }
  } by {
    no_route_is_quicker(best, roads, route.legs, start, to, most)
  }
}

proof fn are_quickest(best: [Int], roads: [Road], start: Int, most: Int) {
  require most < unreached and (most < 0 or best.get(start) == 0)
  require are_drivable(best, roads, start, most)
    and every road in roads { is_no_shortcut(best, road, most) }
  claim every to: Int, micros: Int {
    if micros <= most {
      can_drive(roads, start, to, micros) == (0 <= to < best.size and best[to] <= micros)
    }
  } by {
    is_quickest(best, roads, start, to, micros, most)
  }
}

proof fn can_turn_back(roads: [Road], back: [Road], from: Int, to: Int, micros: Int) {
  require every road in roads { back.has(turned(road)) }
  claim if can_drive(roads, from, to, micros) { can_drive(back, to, from, micros) }

  prove every route: Route {
    if is_route(roads, route.legs, from, to) and micros_along(route.legs) <= micros {
      can_drive(back, to, from, micros)
    }
  } by {
    can_take(back, Route { legs: route.legs.map(turned).reversed() }, to, from, micros)
  }
}
