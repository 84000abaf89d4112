// The suggestions for one team, and how long they can be kept.
import ./county { County, Post }
import ./crews { CoverCrew }
import ./extra_crew { Posting }
import ./moves { Move, Setting, is_sound }
import ./outlook { Outlook }
import ./planner
import ./reach { Reach }
import ./units { Unit }

// A better move has to appear within a minute, which includes the time that planning takes.
const replan_interval = 50s

pub data Suggestion { crew: CoverCrew, move: Move }

pub type Advice {
  start: Moment,
  // No drive to a post takes longer than this.
  longest_drive: Duration,
  // The expected crews that may come on during a drive.
  relief: List<Reach>,
  // The positions in the team of the crews that were left out because they're held.
  pub readonly held: List<Size>,
  pub readonly suggestions: List<Suggestion>,
  pub readonly extra: Posting?,
}
  claim every suggestion in @suggestions { suggestion.move.drive_there <= @longest_drive }

pub fn Advice.moves(self) -> List<Move> { @suggestions.map(suggestion => suggestion.move) }

// What its moves are judged in, if the `team` sets off at `start`.
pub fn Advice.setting(
  self,
  land: County,
  team: [Unit],
  start: Moment,
  target: Duration,
) -> Setting {
  claim never panics

  Setting { places: land.places, team, held: @held, relief: @relief, start, target }
}

// Whether each move passes the check, if it sets off at `setting.start`.
pub spec fn Advice.is_sound_in(self, setting: Setting) -> Bool {
  every i in 0..@suggestions.size { is_sound(setting, @moves()[..i], @moves()[i]) }
}

// What stays true of it, whatever the time, while the `team` is the same.
pub spec fn Advice.is_for(self, land: County, team: [CoverCrew], target: Duration) -> Bool {
  extra_crew.is_best(@extra, land, team, target)
    and reach.are_of(@relief, land, @relief.map(other => other.crew), target)
    and every suggestion in @suggestions {
      team.get(suggestion.move.unit) == suggestion.crew
        and suggestion.move.post.are_outward(land)
        and land.places.get(suggestion.move.post.place)?.is_post == true
    }
}

// Whether, at `arrival`, the setting's relief is just the `expected` crews that have come on since
// its start.
pub spec fn has_relief_at(setting: Setting, expected: [CoverCrew], arrival: Moment) -> Bool {
  every crew: CoverCrew {
    if crews.is_on_shift(crew, arrival) {
      setting.relief.any(other => other.crew == crew)
        == (expected.has(crew) and crew.expected_from is some(from) and from > setting.start)
    }
  }
}

// Whether each move is judged among all the `expected` crews that start during its drive.
pub spec fn Advice.allows_for(self, expected: [CoverCrew], setting: Setting) -> Bool {
  every suggestion in @suggestions {
    has_relief_at(setting, expected, setting.start + suggestion.move.drive_there)
  }
}

// A move arrives within its crew's shift, and within the `longest` drive.
proof fn relief_is_whole(
  setting: Setting,
  expected: [CoverCrew],
  longest: Duration,
  unit: Unit,
  drive: Duration,
) {
  require setting.relief.map(other => other.crew)
    == starting_within(longest, expected, setting.team, setting.start)
  claim if setting.team.has(unit)
      and drive <= longest
      and setting.start + drive < unit.crew.duty.shift_end {
    has_relief_at(setting, expected, setting.start + drive)
  }
}

// Rule 5, by the roads themselves: there's a way to the post, and on from it to the crew's base.
pub spec fn Suggestion.gets_home(self, land: County, start: Moment) -> Bool {
  land.is_within(@crew.duty.place, @move.post.place, @move.drive_there)
    and land.is_within(@move.post.place, @crew.duty.base, @move.drive_to_base)
    and start + @move.drive_there + @move.drive_to_base < @crew.duty.shift_end
}

pub proof fn every_crew_gets_home(given: Advice, land: County, setting: Setting) {
  require units.are_on_roads(setting.team, land) and given.is_sound_in(setting)
  require given.is_for(land, units.crews_of(setting.team), setting.target)
  claim every suggestion in given.suggestions { suggestion.gets_home(land, setting.start) }
}

pub fn Advice.new(
  land: County,
  posts: [Post],
  shown: Outlook,
  held: [Size],
  expected: [CoverCrew],
  start: Moment,
  target: Duration,
) -> Advice {
  proved require land.has_posts(posts, target)
    and shown.is_of(land, units.crews_of(shown.team), target)
  claim result.held == held and result.extra == extra_crew.best_for(land, posts, shown, target)
  claim result.is_for(land, units.crews_of(shown.team), target)
  claim result.is_sound_in(result.setting(land, shown.team, start, target))
  claim result.allows_for(expected, result.setting(land, shown.team, start, target))
  claim planner.is_greedy(result.setting(land, shown.team, start, target), land, result.moves())

  // Nor is any relief left out for a move that wasn't chosen.
  claim every unit in shown.team {
    every post in posts {
      if moves.round_trip(unit, post.place, start) is some((drive, _)) {
        has_relief_at(result.setting(land, shown.team, start, target), expected, start + drive)
      }
    }
  }

  longest = longest_drive(shown.team, posts)
  relief = reach.find(land, starting_within(longest, expected, shown.team, start), target)
  setting = Setting { places: land.places, team: shown.team, held, relief, start, target }
  suggestions = planner.plan(setting, land, posts)
    .map(move => Suggestion { crew: shown.team[move.unit].crew, move })
  prove every suggestion in suggestions {
    has_relief_at(setting, expected, start + suggestion.move.drive_there)
  } by {
    relief_is_whole(
      setting,
      expected,
      longest,
      shown.team[suggestion.move.unit],
      suggestion.move.drive_there,
    )
  }

  extra = extra_crew.best_for(land, posts, shown, target)
  Advice { start, longest_drive: longest, relief, held, suggestions, extra }
}

// The `expected` crews that could come on while one of the `team` is on its way to a post. The rest
// of a long rota would only slow the planner.
fn starting_within(
  longest: Duration,
  expected: [CoverCrew],
  team: [Unit],
  start: Moment,
) -> List<CoverCrew> {
  claim every crew: CoverCrew {
    result.has(crew)
      == (expected.has(crew)
        and crew.expected_from is some(from)
        and start < from <= start + longest
        and any unit in team { from < unit.crew.duty.shift_end })
  }

  expected.filter(crew => {
    crew.expected_from is some(from)
      and start < from <= start + longest
      and team.any(unit => from < unit.crew.duty.shift_end)
  })
}

fn longest_drive(team: [Unit], posts: [Post]) -> Duration {
  claim every unit in team {
    every post in posts { (unit.from_here.time(post.place) else 0s) <= result }
  }

  var longest = 0s
  for unit in team {
    for post in posts {
      if unit.from_here.time(post.place) is some(drive) { longest = max(longest, drive) }
    }
  }

  longest
}

// Whether this can still be shown to the same team, with the same crews held, if it sets off at
// `setting.start`. The listed moves have to be true just as they are. Waiting only makes another
// move better if it would then arrive after a shift change, and planning is slow, so that's only
// looked for now and then.
pub fn Advice.can_be_kept(self, setting: Setting, expected: [CoverCrew]) -> Bool {
  claim if result { @is_sound_in(setting) and @allows_for(expected, setting) }

  coming = starting_within(@longest_drive, expected, setting.team, setting.start)
  if coming != setting.relief.map(other => other.crew) { return false }

  waited = setting.start - @start
  is_change_near = not coming.is_empty()
    or setting.team.any(unit => unit.crew.duty.shift_end <= setting.start + @longest_drive)
  if waited < 0s or (is_change_near and waited >= replan_interval) { return false }
  if not moves.are_still_sound(setting, @moves()) { return false }

  prove every suggestion in @suggestions {
    has_relief_at(setting, expected, setting.start + suggestion.move.drive_there)
  }

  true
}

// The crew has to have left the post by then, to be at its base when its shift ends.
pub fn Suggestion.leave_by(self) -> Moment { @crew.duty.shift_end - @move.drive_to_base }
