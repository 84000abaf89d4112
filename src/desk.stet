// All that the desk knows, kept in step with the status file and the clock. There are no ports
// here, so the caller reads the file and says what time it is.
import ./county { County }
import ./crews { Report, When }
import ./feed { Feed }
import ./outlook { Outlook }
import ./units

pub data Limits { target: Duration, silent_after: Duration }

pub type Desk {
  pub readonly land: County,
  pub readonly limits: Limits,
  pub readonly lines: Feed,
  pub readonly now: Moment,
  // Why the status file can't be read, while it can't.
  pub readonly outage: Text? = none,
  pub readonly reports: List<Report> = [],
  pub readonly shown: Outlook,
}

pub fn Desk.new(take land: County, limits: Limits, mode: feed.Mode, now: Moment) -> Desk {
  shown = Outlook.new(land, [], limits.target)
  Desk { land, limits, lines: Feed.new(mode), now, shown }
}

// `contents` is the whole status file.
pub fn Desk.follow(edit self, take contents: List<u8>, now: Moment) {
  @outage = none
  @lines.update(contents, @land, now)
  @tick(now)
}

// Any crew may have gone out since the file was last read, so none counts until it's back.
pub fn Desk.lose_file(edit self, reason: Str, now: Moment) {
  @follow([], now)
  @outage = reason
}

// The time that's on show.
pub fn Desk.when(self) -> When {
  When { now: @now, at: @now, silent_after: @limits.silent_after }
}

pub fn Desk.tick(edit self, now: Moment) {
  @now = now
  @reports = @lines.advance(now)
  free = crews.free_crews(@reports, @when())
  if free != @shown.team.map(unit => unit.crew) {
    @shown = Outlook.new(@land, units.locate(free, @land, @shown.team), @limits.target)
  }
}
