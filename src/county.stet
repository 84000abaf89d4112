// The county's places and roads, and how long it takes to drive between them.
import unicode
import ./routes { Network, Search, can_drive }

// A position in `County.places`.
pub type PlaceId = Size

// A neighborhood, or a junction or a station if nobody lives there. x runs east, and y north.
pub data Place { name: Text, x: F64 = 0.0, y: F64 = 0.0, population: u32, is_post: Bool = true }

// One direction of a road.
pub data Road { from: PlaceId, to: PlaceId, milliseconds: u32 }

pub type County {
  pub readonly places: List<Place>,
  pub readonly roads: List<Road>,
  ids: Map<Text, PlaceId>,
  outward: Network,
  inward: Network,
}
  claim @outward.is_of(@places.size, @roads)
    and @inward.is_of(@places.size, @roads.map(routes.turned))

// Whether some route along the roads, each in its own direction, takes no longer than `limit`.
pub spec fn County.is_within(self, from: PlaceId, to: PlaceId, limit: Duration) -> Bool {
  can_drive(@roads, from, to, limit.micros())
}

pub type DriveTime = Duration where it >= 0s

// The quickest drives between `place` and every other, in the direction that was asked for.
pub type Drives { pub readonly place: PlaceId, times: Frozen<List<DriveTime?>> }

// Is none if no roads join the two.
pub fn Drives.time(self, other: PlaceId) -> DriveTime? { try @times.value.get(other) }

// No route from `place` is quicker than these times, and some route is as quick.
pub spec fn Drives.are_outward(self, land: County) -> Bool {
  every other: PlaceId, limit: Duration {
    (@time(other) is some(drive) and drive <= limit) == land.is_within(@place, other, limit)
  }
}

// The same, of routes to `place`.
pub spec fn Drives.are_inward(self, land: County) -> Bool {
  every other: PlaceId, limit: Duration {
    (@time(other) is some(drive) and drive <= limit) == land.is_within(other, @place, limit)
  }
}

// Two names are the same if they have the same key, so neither case nor a character that can't be
// seen matters.
pub fn name_key(name: Str) -> Text {
  if name.is_ascii() { return unicode.name_key(name) }
  unicode.name_key(unicode.split_where(name, unicode.is_default_ignorable).join(""))
}

pub fn County.new(take places: List<Place>, take roads: List<Road>) -> County {
  claim identical(result.places, places) and result.roads == roads

  var ids = Map<Text, PlaceId>()
  for id, place in places { ids[name_key(place.name)] = id }
  outward = Network.new(places.size, roads)
  inward = Network.new(places.size, roads.map(routes.turned))
  County { places, roads, ids, outward, inward }
}

pub fn County.find(self, name: Str) -> PlaceId? { @ids.get(name_key(name)) }

pub fn County.population(self) -> Int { @places.sum(place => Int(place.population)) }

pub fn County.drives_from(self, place: PlaceId) -> Drives {
  claim result.place == place and result.are_outward(self)

  quickest_drives(@outward, @places.size, proof_only(@roads), place)
}

// These differ from `drives_from` where there are one-way roads.
pub fn County.drives_to(self, place: PlaceId) -> Drives {
  claim result.place == place and result.are_inward(self)

  proof routes.turning_swaps_ends(@roads)
  quickest_drives(@inward, @places.size, proof_only(@roads.map(routes.turned)), place)
}

// The places that can be reached from `place` within `limit`.
pub fn County.places_near(self, place: PlaceId, limit: Duration) -> List<PlaceId> {
  claim every other: PlaceId { result.has(other) == @is_within(place, other, limit) }

  var search = Search.new(@places.size)
  search.run(@outward, proof_only(@roads), place, limit)
  search.reached
}

// A standby post, and the inhabited places that a crew there could reach.
pub data Post { place: PlaceId, areas: List<PlaceId> }

pub spec fn Post.is_true(self, land: County, target: Duration) -> Bool {
  land.places.get(@place)?.is_post == true
    and @areas.all_distinct(area => area)
    and every area: PlaceId {
      @areas.has(area)
        == (land.places.get(area) is some(place)
          and place.population > 0
          and land.is_within(@place, area, target))
    }
}

// A sum over a post's areas is one over all the places, of those in its list.
pub proof fn sum_of_areas(areas: [PlaceId], place_count: Size, f: fn(Int) -> Int) {
  require areas.all_distinct(area => area) and every area in areas { area < place_count }
  claim areas.sum(area => f(area))
    == range_list(0, place_count).sum(area => if areas.has(area) { f(area) } else { 0 })

  if areas.last() is some(last) {
    rest = areas[..areas.size - 1]
    sum_of_areas(rest, place_count, f)
    sum_differs_at(
      range_list(0, place_count),
      last,
      area => if areas.has(area) { f(area) } else { 0 },
      area => if rest.has(area) { f(area) } else { 0 },
    )
  }
}

// Whether these are all the standby posts, each with just the areas in its reach.
pub spec fn County.has_posts(self, posts: [Post], target: Duration) -> Bool {
  (every post in posts { post.is_true(self, target) }) and every place in 0..@places.size {
    not @places[place].is_post or any post in posts { post.place == place }
  }
}

// Each search stops at the target, so this is far quicker than `drives_from` for every post.
pub fn County.posts(self, target: Duration) -> List<Post> {
  claim @has_posts(result, target)

  var search = Search.new(@places.size), found = List<Post>()
  for place in 0..@places.size {
    invariant every post in found { post.is_true(self, target) }

    if not @places[place].is_post { continue }

    search.run(@outward, proof_only(@roads), place, target)
    areas = search.reached.filter(area => @places[area].population > 0)
    found.push(Post { place, areas })
  }

  found
}

// A Duration is clamped, so this is the longest that there is.
const no_limit = Duration.from_seconds(Int.max_value())

fn quickest_drives(
  network: Network,
  place_count: Size,
  roads: ProofOnly<List<Road>>,
  place: PlaceId,
) -> Drives {
  proved require network.is_of(place_count, roads)
  claim result.place == place
  claim every other: PlaceId, limit: Duration {
    (result.time(other) is some(drive) and drive <= limit)
      == can_drive(roads, place, other, limit.micros())
  }

  var search = Search.new(place_count)
  search.run(network, roads, place, no_limit)
  times = List.filled_by(place_count, to => search.time(to).map(time => DriveTime(time)))
  Drives { place, times: Frozen.of(times) }
}
