// The suggestions for one team, and how long they can be kept.
import ./county { County, Post }
import ./crews { FreeCrew }
import ./extra_crew { Posting }
import ./moves { Move, Setting }
import ./outlook { Outlook }
import ./planner
import ./units { Unit }

// A better move has to appear within a minute, which includes the time that planning takes.
const replan_interval = 50s

pub data Suggestion { crew: FreeCrew, move: Move }

pub type Advice {
  start: Moment,
  // No drive to a post takes longer than this.
  longest_drive: Duration,
  pub readonly suggestions: List<Suggestion>,
  pub readonly extra: Posting?,
}

pub fn Advice.new(
  land: County,
  posts: [Post],
  shown: Outlook,
  start: Moment,
  target: Duration,
) -> Advice {
  setting = Setting { places: land.places, team: shown.team, start, target }
  suggestions = planner.plan(setting, land, posts)
    .map(move => Suggestion { crew: shown.team[move.unit].crew, move })
  extra = extra_crew.best(land.places, posts, shown.depths)
  Advice { start, longest_drive: longest_drive(shown.team, posts), suggestions, extra }
}

fn longest_drive(team: [Unit], posts: [Post]) -> Duration {
  var longest = 0s
  for unit in team {
    for post in posts {
      if unit.from_here.time(post.place) is some(drive) { longest = max(longest, drive) }
    }
  }

  longest
}

// Whether this can still be shown to the same team, if it sets off at `setting.start`. The listed
// moves have to be true just as they are. Waiting only makes another move better if it would then
// arrive after a shift end, and planning is slow, so that's only looked for now and then.
pub fn Advice.holds_in(self, setting: Setting) -> Bool {
  waited = setting.start - @start
  is_shift_end_near =
    setting.team.any(unit => unit.crew.duty.shift_end <= setting.start + @longest_drive)
  if waited < 0s or (is_shift_end_near and waited >= replan_interval) { return false }
  moves.still_hold(setting, @suggestions.map(suggestion => suggestion.move))
}

// The crew has to have left the post by then, to be at its base when its shift ends.
pub fn Suggestion.leave_by(self) -> Moment { @crew.duty.shift_end - @move.drive_to_base }
