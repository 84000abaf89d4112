// Small counties for the tests to share.
import ./county { County, Place, Road }

pub type Spot = Int where 0 <= it < 6
pub type Minutes = Int where 0 <= it <= 12

// A generated county of six places, with one-way roads that may be missing, doubled or loops.
pub data Sketch { populations: [u8; 6], posts: [Bool; 6], roads: List<(Spot, Spot, Minutes)> }

pub fn road(from: Size, to: Size, minutes: Int) -> Road {
  Road { from, to, milliseconds: u32(minutes * 60_000) }
}

pub fn Sketch.county(self) -> County {
  places = List.filled_by(6, id => Place {
    name: "P{id}",
    population: @populations[id],
    is_post: @posts[id],
  })

  County.new(places, @roads.map(((from, to, minutes)) => road(from, to, minutes)))
}

// The slow model of a drive, by Floyd and Warshall's method. It has 1,000 minutes for no way there.
pub fn Sketch.minutes(self) -> List<List<Int>> {
  var best = List.filled_by(6, from => List.filled_by(6, to => if from == to { 0 } else { 1000 }))
  for (from, to, minutes) in @roads { best[from][to] = min(best[from][to], minutes) }
  for via in 0..6 {
    for from in 0..6 {
      for to in 0..6 {
        best[from][to] = min(best[from][to], best[from][via] + best[via][to])
      }
    }
  }

  best
}
