// Where one extra crew would help most.
import ./county { County, Place, PlaceId, Post }
import ./coverage { can_cover }
import ./crews { CoverCrew }
import ./outlook { Outlook }
import ./units

pub data Posting { place: PlaceId, gain: Int }

spec fn uncovered_in(area: Int, places: [Place], depths: [Size]) -> Int {
  if depths.get(area) == 0 and places.get(area) is some(place) { Int(place.population) } else { 0 }
}

// The residents within reach of a post who have no crew in reach yet.
spec fn uncovered_near(post: Post, places: [Place], depths: [Size]) -> Int {
  post.areas.sum(area => uncovered_in(area, places, depths))
}

fn gain_at(post: Post, places: [Place], depths: [Size]) -> Int {
  claim result == uncovered_near(post, places, depths)

  var gain = 0
  for area in post.areas {
    if depths[area] == 0 { gain += places[area].population }
  }

  gain
}

// Is none if no post would add anyone. A tie goes to the first post.
pub fn best(places: [Place], posts: [Post], depths: [Size]) -> Posting? {
  claim every post in posts {
    uncovered_near(post, places, depths) <= (result?.gain else 0)
  }

  claim if result is some(chosen) {
    chosen.gain > 0 and any post in posts {
      post.place == chosen.place and uncovered_near(post, places, depths) == chosen.gain
    }
  }

  var found: Posting? = none
  for post in posts {
    gain = gain_at(post, places, depths)
    if gain > (found?.gain else 0) { found = Posting { place: post.place, gain } }
  }

  found
}

// The residents that a crew at `post` could reach along the roads, and none of the `team` could.
spec fn residents_added(land: County, team: [CoverCrew], post: PlaceId, target: Duration) -> Int {
  range_list(0, land.places.size).sum(area => {
    if land.is_within(post, area, target)
        and not team.any(crew => can_cover(land, crew, area, target)) {
      Int(land.places[area].population)
    } else {
      0
    }
  })
}

// Rule 6.
pub spec fn is_best(found: Posting?, land: County, team: [CoverCrew], target: Duration) -> Bool {
  (every post in 0..land.places.size {
    not land.places[post].is_post
      or residents_added(land, team, post, target) <= (found?.gain else 0)
  })
    and if found is some(chosen) {
      land.places.get(chosen.place)?.is_post == true
        and 0 < chosen.gain == residents_added(land, team, chosen.place, target)
    }
}

proof fn areas_follow_roads(land: County, shown: Outlook, post: Post, target: Duration) {
  spec team = units.crews_of(shown.team)

  require post.is_true(land, target) and shown.is_of(land, team, target)

  claim uncovered_near(post, land.places, shown.depths)
    == residents_added(land, team, post.place, target)

  county.sum_of_areas(
    post.areas,
    land.places.size,
    area => uncovered_in(area, land.places, shown.depths),
  )
  prove every area in 0..land.places.size {
    (shown.depths[area] == 0) == not team.any(crew => can_cover(land, crew, area, target))
  }
}

pub fn best_for(land: County, posts: [Post], shown: Outlook, target: Duration) -> Posting? {
  spec team = units.crews_of(shown.team)
  proved require land.has_posts(posts, target) and shown.is_of(land, team, target)
  claim is_best(result, land, team, target)

  prove every post in posts {
    uncovered_near(post, land.places, shown.depths)
      == residents_added(land, team, post.place, target)
  } by {
    areas_follow_roads(land, shown, post, target)
  }

  best(land.places, posts, shown.depths)
}
