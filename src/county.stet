// The county's places and roads, and how long it takes to drive between them.
import graph
import unicode

// A position in `County.places`.
pub type PlaceId = Size

// A neighborhood, or a junction or a station if nobody lives there. x runs east, and y north.
pub data Place { name: Text, x: F64 = 0.0, y: F64 = 0.0, population: u32, is_post: Bool = true }

// One direction of a road.
pub data Road { from: PlaceId, to: PlaceId, milliseconds: u32 }

pub type County {
  pub readonly places: List<Place>,
  pub readonly roads: List<Road>,
  ids: Map<Text, PlaceId>,
  outward: graph.Network,
  inward: graph.Network,
  costs: List<u32>,
}

pub type DriveTime = Duration where it >= 0s

// The quickest drives between `place` and every other, in the direction that was asked for.
pub type Drives { pub readonly place: PlaceId, times: Frozen<List<DriveTime?>> }

// Is none if no roads join the two.
pub fn Drives.time(self, other: PlaceId) -> DriveTime? { try @times.value.get(other) }

// Two names are the same if they have the same key, so case doesn't matter.
pub fn name_key(name: Str) -> Text { unicode.name_key(name) }

pub fn County.new(take places: List<Place>, take roads: List<Road>) -> County {
  edges: List<(Int, Int)> = roads.map(road => (Int(road.from), Int(road.to)))
  outward = graph.Network.from_edges(places.size, edges) else panic("a road joins known places")
  var ids = Map<Text, PlaceId>()
  for id, place in places { ids[name_key(place.name)] = id }
  costs = roads.map(road => road.milliseconds)
  County { places, roads, ids, inward: outward.reversed(), outward, costs }
}

pub fn County.find(self, name: Str) -> PlaceId? { @ids.get(name_key(name)) }

pub fn County.population(self) -> Int { @places.sum(place => Int(place.population)) }

pub fn County.drives_from(self, place: PlaceId) -> Drives {
  claim result.place == place

  quickest_drives(@outward, @costs, place)
}

// These differ from `drives_from` where there are one-way roads.
pub fn County.drives_to(self, place: PlaceId) -> Drives {
  claim result.place == place

  quickest_drives(@inward, @costs, place)
}

// A standby post, and the inhabited places that a crew there could reach.
pub data Post { place: PlaceId, areas: List<PlaceId> }

// Each search stops at the target, so this is far quicker than `drives_from` for every post.
pub fn County.posts(self, target: Duration) -> List<Post> {
  var search = graph.Search.new(@outward.graph.node_count), found = List<Post>()
  for place in 0..@places.size {
    if not @places[place].is_post { continue }

    var areas = List<PlaceId>()

    // allow(slow-guard): The list that it checks has one item.
    search.start([graph.Step { to: place, cost: 0 }])
    while search.next() is some((area, ms)) and Duration.from_ms(ms) <= target {
      if @places[area].population > 0 { areas.push(area) }
      search.relax_out_edges(@outward, @costs, _ => 0)
    }

    found.push(Post { place, areas })
  }

  found
}

fn quickest_drives(network: graph.Network, costs: [u32], place: PlaceId) -> Drives {
  // allow(slow-guard): The list that it checks has one item.
  paths = network.shortest_paths([Int(place)], costs)
  times = List.filled_by(paths.node_count, to => paths.cost(to).map(ms => DriveTime(1ms * ms)))
  Drives { place, times: Frozen.of(times) }
}
