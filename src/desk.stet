// All that the desk knows, kept in step with the status file and the clock. There are no ports
// here, so the caller reads the file and says what time it is.
import ./advice { Advice }
import ./county { County, Post }
import ./coverage
import ./crews { Report, When }
import ./feed { Feed }
import ./moves { Setting }
import ./outlook { Outlook }
import ./units { Unit }

pub data Limits { target: Duration, silent_after: Duration }

// The covered total once the crews that are `leaving` have gone, if nothing else changes.
pub data ShiftEnd { at: Moment, leaving: List<Text>, covered: Int }

pub type Desk {
  pub readonly land: County,
  pub readonly limits: Limits,
  posts: List<Post>,
  pub readonly lines: Feed,
  pub readonly now: Moment,
  // Why the status file can't be read, while it can't.
  pub readonly outage: Text? = none,
  pub readonly reports: List<Report> = [],
  pub readonly present: Outlook,
  // Those of the crews that are free now, soonest first.
  pub readonly shift_ends: List<ShiftEnd> = [],
  // The time whose forecast is on show, or none for the present.
  pub readonly chosen: Moment? = none,
  pub readonly shown: Outlook,
  pub readonly advice: Advice,
}

pub fn Desk.new(take land: County, limits: Limits, mode: feed.Mode, now: Moment) -> Desk {
  shown = Outlook.new(land, [], limits.target)
  posts = land.posts(limits.target)
  advice = Advice.new(land, posts, shown, now, limits.target)
  Desk { land, limits, posts, advice, lines: Feed.new(mode), now, present: shown, shown }
}

// `contents` is the whole status file.
pub fn Desk.follow(edit self, contents: [u8], now: Moment) {
  @outage = none
  @lines.update(contents, @land, now)
  @tick(now)
}

// Any crew may have gone out since the file was last read, so none counts until it's back.
pub fn Desk.lose_file(edit self, reason: Str, now: Moment) {
  @follow([], now)
  @outage = reason
}

fn Desk.asked(self, at: Moment) -> When {
  When { now: @now, at, silent_after: @limits.silent_after }
}

// The time that's on show.
pub fn Desk.when(self) -> When { @asked(@chosen else @now) }

pub fn Desk.tick(edit self, now: Moment) {
  @now = now
  @reports = @lines.advance(now)
  if @chosen is some(time) and time <= now { @chosen = none }

  free = crews.free_crews(@reports, @asked(now))
  if free != @present.crews() {
    @present = Outlook.new(@land, units.locate(free, @land, @present.team), @limits.target)
    @shift_ends = @forecast_shift_ends()
  }

  @update_shown()
}

fn Desk.team_at(self, at: Moment) -> List<Unit> {
  units.locate(crews.free_crews(@reports, @asked(at)), @land, @present.team)
}

fn Desk.forecast_shift_ends(self) -> List<ShiftEnd> {
  var times = @present.team.map(unit => unit.crew.duty.shift_end).sorted()
  times.dedup()
  times.map(at => ShiftEnd {
    at,
    leaving: @present.crews().filter(crew => crew.duty.shift_end == at).map(crew => crew.name),
    covered: coverage.total(@land.places, units.stations(@team_at(at)), @limits.target),
  })
}

fn Desk.update_shown(edit self) {
  at = @when().at
  has_team_changed = crews.free_crews(@reports, @when()) != @shown.crews()
  if has_team_changed { @shown = Outlook.new(@land, @team_at(at), @limits.target) }
  setting = Setting { places: @land.places, team: @shown.team, start: at, target: @limits.target }
  if has_team_changed or not @advice.holds_in(setting) {
    @advice = Advice.new(@land, @posts, @shown, at, @limits.target)
  }
}

pub fn Desk.show_later(edit self) {
  at = @when().at
  @chosen = @shift_ends.first_where(end => end.at > at)?.at else @chosen
  @update_shown()
}

// Before the first shift end comes the present.
pub fn Desk.show_earlier(edit self) {
  at = @when().at
  @chosen = @shift_ends.last_where(end => end.at < at)?.at
  @update_shown()
}

pub fn Desk.show_present(edit self) {
  @chosen = none
  @update_shown()
}
