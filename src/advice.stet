// The suggestions for one team, with what each would change on the map.
import ./county { County, PlaceId, Post }
import ./coverage
import ./crews { FreeCrew }
import ./extra_crew { Posting }
import ./moves { Move, Setting }
import ./outlook { Outlook }
import ./planner

// `won` and `lost` are the inhabited places that gain and lose their only cover.
pub data Suggestion { crew: FreeCrew, move: Move, won: List<PlaceId>, lost: List<PlaceId> }

pub type Advice {
  start: Moment,
  pub readonly suggestions: List<Suggestion>,
  pub readonly extra: Posting?,
}

pub fn Advice.new(
  land: County,
  posts: [Post],
  shown: Outlook,
  start: Moment,
  target: Duration,
) -> Advice {
  setting = Setting { places: land.places, team: shown.team, start, target }
  var depths = copy shown.depths, suggestions = List<Suggestion>()
  for move in planner.plan(setting, land, posts) {
    unit = shown.team[move.unit]
    var won = List<PlaceId>(), lost = List<PlaceId>()
    for area, place in land.places {
      before = depths[area]
      if coverage.reaches(move.post, area, target) { depths[area] += 1 }
      if coverage.reaches(unit.from_here, area, target) { depths[area] -= 1 }
      if place.population > 0 and before == 0 and depths[area] > 0 { won.push(area) }
      if place.population > 0 and before > 0 and depths[area] == 0 { lost.push(area) }
    }

    suggestions.push(Suggestion { crew: unit.crew, move, won, lost })
  }

  Advice { start, suggestions, extra: extra_crew.best(land.places, posts, shown.depths) }
}

// Whether the same team would get the same advice if it set off at `start`. Waiting only rules
// moves out, so the best ones stay the best for as long as they can all be made in time.
pub fn Advice.holds_at(self, start: Moment) -> Bool {
  start >= @start and @suggestions.all(suggestion => {
    start + suggestion.move.drive_there < suggestion.leave_by()
  })
}

// The crew has to have left the post by then, to be at its base when its shift ends.
pub fn Suggestion.leave_by(self) -> Moment { @crew.duty.shift_end - @move.drive_to_base }
