// Where one extra crew would help most.
import ./county { Place, PlaceId, Post }

pub data Posting { place: PlaceId, gain: Int }

// The residents within reach of a post who have no crew in reach yet.
spec fn uncovered_near(post: Post, places: [Place], depths: [Size]) -> Int {
  post.areas.sum(area => {
    if depths.get(area) == 0 and places.get(area) is some(place) {
      Int(place.population)
    } else {
      0
    }
  })
}

fn gain_at(post: Post, places: [Place], depths: [Size]) -> Int {
  claim result == uncovered_near(post, places, depths)

  var gain = 0
  for area in post.areas {
    if depths[area] == 0 { gain += places[area].population }
  }

  gain
}

// Is none if no post would add anyone. A tie goes to the first post.
pub fn best(places: [Place], posts: [Post], depths: [Size]) -> Posting? {
  claim every post in posts {
    uncovered_near(post, places, depths) <= (result?.gain else 0)
  }

  claim if result is some(chosen) {
    chosen.gain > 0 and any post in posts {
      post.place == chosen.place and uncovered_near(post, places, depths) == chosen.gain
    }
  }

  var found: Posting? = none
  for post in posts {
    gain = gain_at(post, places, depths)
    if gain > (found?.gain else 0) { found = Posting { place: post.place, gain } }
  }

  found
}
