// The suggestions for one team, and how long they can be kept.
import ./county { County, Post }
import ./crews { FreeCrew }
import ./extra_crew { Posting }
import ./moves { Move, Setting, is_sound }
import ./outlook { Outlook }
import ./planner
import ./units { Unit }

// A better move has to appear within a minute, which includes the time that planning takes.
const replan_interval = 50s

pub data Suggestion { crew: FreeCrew, move: Move }

pub type Advice {
  start: Moment,
  // No drive to a post takes longer than this.
  longest_drive: Duration,
  pub readonly suggestions: List<Suggestion>,
  pub readonly extra: Posting?,
}

pub fn Advice.moves(self) -> List<Move> { @suggestions.map(suggestion => suggestion.move) }

// Whether each move passes the check, if it sets off at `setting.start`.
pub spec fn Advice.is_sound_in(self, setting: Setting) -> Bool {
  every i in 0..@suggestions.size { is_sound(setting, @moves()[..i], @moves()[i]) }
}

// What stays true of it, whatever the time, while the `free` crews are the same.
pub spec fn Advice.is_for(self, land: County, free: [FreeCrew], target: Duration) -> Bool {
  extra_crew.is_best(@extra, land, free, target) and every suggestion in @suggestions {
    free.get(suggestion.move.unit) == suggestion.crew
      and suggestion.move.post.are_outward(land)
      and land.places.get(suggestion.move.post.place)?.is_post == true
  }
}

// Rule 5, by the roads themselves: there's a way to the post, and on from it to the crew's base.
pub spec fn Suggestion.gets_home(self, land: County, start: Moment) -> Bool {
  land.is_within(@crew.duty.place, @move.post.place, @move.drive_there)
    and land.is_within(@move.post.place, @crew.duty.base, @move.drive_to_base)
    and start + @move.drive_there + @move.drive_to_base < @crew.duty.shift_end
}

pub proof fn every_crew_gets_home(given: Advice, land: County, setting: Setting) {
  require units.are_on_roads(setting.team, land) and given.is_sound_in(setting)
  require given.is_for(land, units.crews_of(setting.team), setting.target)
  claim every suggestion in given.suggestions { suggestion.gets_home(land, setting.start) }
}

pub fn Advice.new(
  land: County,
  posts: [Post],
  shown: Outlook,
  start: Moment,
  target: Duration,
) -> Advice {
  proved require land.has_posts(posts, target)
    and shown.is_of(land, units.crews_of(shown.team), target)
  claim result.is_for(land, units.crews_of(shown.team), target)
  claim result.is_sound_in(Setting { places: land.places, team: shown.team, start, target })
  claim planner.is_greedy(
    Setting { places: land.places, team: shown.team, start, target },
    land,
    result.moves(),
  )

  setting = Setting { places: land.places, team: shown.team, start, target }
  suggestions = planner.plan(setting, land, posts)
    .map(move => Suggestion { crew: shown.team[move.unit].crew, move })
  extra = extra_crew.best_for(land, posts, shown, target)
  Advice { start, longest_drive: longest_drive(shown.team, posts), suggestions, extra }
}

fn longest_drive(team: [Unit], posts: [Post]) -> Duration {
  var longest = 0s
  for unit in team {
    for post in posts {
      if unit.from_here.time(post.place) is some(drive) { longest = max(longest, drive) }
    }
  }

  longest
}

// Whether this can still be shown to the same team, if it sets off at `setting.start`. The listed
// moves have to be true just as they are. Waiting only makes another move better if it would then
// arrive after a shift end, and planning is slow, so that's only looked for now and then.
pub fn Advice.holds_in(self, setting: Setting) -> Bool {
  claim if result { @is_sound_in(setting) }

  waited = setting.start - @start
  is_shift_end_near =
    setting.team.any(unit => unit.crew.duty.shift_end <= setting.start + @longest_drive)
  if waited < 0s or (is_shift_end_near and waited >= replan_interval) { return false }
  moves.still_hold(setting, @moves())
}

// The crew has to have left the post by then, to be at its base when its shift ends.
pub fn Suggestion.leave_by(self) -> Moment { @crew.duty.shift_end - @move.drive_to_base }
