// All that the desk knows, kept in step with the status file and the clock. There are no ports
// here, so the caller reads the file and says what time it is.
import ./advice { Advice }
import ./county { County, Post }
import ./crews { CoverCrew, Report, When }
import ./extra_crew
import ./feed { Feed }
import ./holds { Holds }
import ./moves { Setting }
import ./outlook { Outlook }
import ./relief
import ./rota { Findings }
import ./rota_file { RotaFile }
import ./timeline { ShiftChange }
import ./units
import ./warnings

pub data Limits { target: Duration, silent_after: Duration }

pub type Desk {
  pub readonly land: County,
  pub readonly limits: Limits,
  posts: List<Post>,
  pub readonly lines: Feed,
  pub readonly rota_file: RotaFile = RotaFile.new(),
  pub readonly now: Moment,
  // Why the status file can't be read, while it can't.
  pub readonly outage: Text? = none,
  pub readonly reports: List<Report> = [],
  pub readonly findings: Findings = Findings {},
  pub readonly present: Outlook,
  // Those of the crews that are free now or expected, soonest first.
  pub readonly shift_changes: List<ShiftChange> = [],
  // The time whose forecast is on show, or none for the present.
  pub readonly chosen: Moment? = none,
  pub readonly shown: Outlook,
  pub readonly holds: Holds = Holds.new(),
  pub readonly advice: Advice,
}
  claim @outage is none or @reports.is_empty()

  // Whatever has been kept, it's what the crews' reports give at this time.
  claim crews.is_one_for_each_crew(@reports) and @land.has_posts(@posts, @limits.target)
  claim @present.is_of(@land, crews.free_crews(@reports, @limits.asked(@now, @now)), @limits.target)
  claim @findings.are_safe(@reports, @limits.asked(@now, @now))
  claim timeline.are_times_of(
    @shift_changes.map(change => change.at),
    units.crews_of(@present.team) + @findings.expected,
    @now,
  )

  claim every change in @shift_changes {
    change.is_true(@land, units.crews_of(@present.team) + @findings.expected, @limits.target)
  }

  claim @shown.is_of(@land, units.crews_of(@shown.team), @limits.target)
  claim match @chosen {
    none => units.crews_of(@shown.team) == units.crews_of(@present.team)
    some(at) => at > @now
      and is_permutation(
        units.crews_of(@shown.team),
        crews.on_shift(units.crews_of(@present.team) + @findings.expected, at),
      )
  }

  // Rule 11.
  claim units.crews_of(@shown.team).all_distinct(crew => county.name_key(crew.name))

  claim @advice.is_for(@land, units.crews_of(@shown.team), @limits.target)
  claim @advice.is_sound_in(@advice.setting(@land, @shown.team, @chosen else @now, @limits.target))
  claim @advice.allows_for(
    @findings.expected,
    @advice.setting(@land, @shown.team, @chosen else @now, @limits.target),
  )
  claim every suggestion in @advice.suggestions { suggestion.gets_home(@land, @chosen else @now) }

  // Rule 12. The moves were also planned with nobody else left out.
  claim every suggestion in @advice.suggestions {
    not @holds.is_held(suggestion.crew.name, @chosen else @now)
  }

  claim @holds.are_at(@advice.held, @shown.team, @chosen else @now)

  // Rule 13. Of several best posts, the same one has the star whoever is held.
  claim @advice.extra == extra_crew.best_for(@land, @posts, @shown, @limits.target)

pub fn Desk.new(take land: County, limits: Limits, mode: feed.Mode, now: Moment) -> Desk {
  claim identical(result.land, land) and result.limits == limits and result.now == now

  shown = Outlook.new(land, [], limits.target)
  posts = land.posts(limits.target)
  advice = Advice.new(land, posts, shown, [], [], now, limits.target)
  Desk { land, limits, posts, advice, lines: Feed.new(mode), now, present: shown, shown }
}

// Whether it expects and misses just the crews that the rota gives, or none if a file is unusable.
spec fn Desk.heeds_rota(self) -> Bool {
  if @outage is none and @rota_file.rota is some(known) {
    @findings.are_of(known, @reports, @limits.asked(@now, @now))
  } else {
    @findings == Findings {}
  }
}

// Whether it has the status file's reports as of `now`, unless that's lost.
spec fn Desk.is_current(self, now: Moment) -> Bool {
  @now == now
    and @lines.has_reached(now)
    and @heeds_rota()
    and (@outage is not none or @reports == @lines.reports(now))
}

// `contents` is the whole status file.
pub fn Desk.follow(edit self, contents: [u8], now: Moment) {
  claim @outage is none and @lines.has_read(contents) and @is_current(now)
  claim @holds.remain_of(old @holds, now)

  @outage = none
  @lines.update(contents, @land, now)
  @tick(now)
}

// Any crew may have gone out since the file was last read, so none counts until it's back.
pub fn Desk.lose_file(edit self, reason: Str, now: Moment) {
  claim @reports.is_empty() and @lines.told() == (old @lines).told()
  claim @findings == Findings {} and @holds.remain_of(old @holds, now)

  @settle([], reason, now, @chosen)
}

// `text` is the whole rota. Like its loss, it takes effect with the next look at the status file,
// so that moves are only planned once if both have changed.
pub fn Desk.follow_rota(edit self, text: Str) { @rota_file.update(text, @land) }

pub fn Desk.lose_rota(edit self, reason: Str) { @rota_file = RotaFile.unreadable(reason) }

fn Limits.asked(self, now: Moment, at: Moment) -> When {
  require now <= at
  claim never panics

  When { now, at, silent_after: @silent_after }
}

// The time that's on show.
pub fn Desk.when(self) -> When { @limits.asked(@now, @chosen else @now) }

fn Desk.setting(self) -> Setting {
  @advice.setting(@land, @shown.team, @chosen else @now, @limits.target)
}

// Whether a listed move gets a warning, by rule 9. That can change with the clock while the move
// doesn't, so it's worked out when it's shown.
pub fn Desk.needs_moves_above(self, number: Size) -> Bool {
  require number < @advice.suggestions.size
  claim result
    or warnings.gains_regardless(
      @setting(),
      @advice.moves()[..number],
      @advice.suggestions[number].move,
    )

  warnings.needs_moves_above(@setting(), @advice.moves(), number)
}

// How many residents a listed move leaves to relief crews. This too can change with the clock.
pub fn Desk.relying_on_relief(self, number: Size) -> Int {
  require number < @advice.suggestions.size
  claim result == relief.residents_relying(
    @setting(),
    @advice.moves()[..number],
    @advice.suggestions[number].move,
  )

  listed = @advice.moves()
  relief.relying_on_relief(@setting(), listed[..number], listed[number])
}

pub fn Desk.tick(edit self, now: Moment) {
  claim @is_current(now) and @outage == old @outage and @holds.remain_of(old @holds, now)

  reports = @lines.advance(now)
  @settle(if @outage is none { reports } else { [] }, @outage, now, @chosen)
}

// Takes the news, and brings each part up to date from those before it. A part is only worked out
// again if what it depends on has changed.
fn Desk.settle(
  edit self,
  take reports: List<Report>,
  take outage: Text?,
  now: Moment,
  chosen: Moment?,
) {
  proved require crews.is_one_for_each_crew(reports) and (outage is none or reports.is_empty())
  claim @reports == reports and @outage == outage and @now == now and identical(@lines, old @lines)
  claim @heeds_rota() and @holds.remain_of(old @holds, now)
  claim @chosen == if chosen is some(at) and at > now { chosen } else { none }

  (@reports, @outage, @now) = (reports, outage, now)
  @chosen = if chosen is some(time) and time > now { time } else { none }
  (when, at, target) = (@limits.asked(now, now), @chosen else now, @limits.target)

  free = crews.free_crews(@reports, when)
  has_free_changed = @present.change_team(free, @land, [], target)

  findings = compare_rota(@rota_file, @outage, @reports, when)
  everyone = free + findings.expected
  has_anyone_changed = has_free_changed or findings.expected != @findings.expected
  timeline.refresh(edit @shift_changes, has_anyone_changed, @land, everyone, now, target)
  @findings = findings

  team = if @chosen is none { free } else { crews.lineup_at(everyone, at) }
  proof rota.nobody_counts_twice(@findings, @reports, when, at)
  has_team_changed = @shown.change_team(team, @land, @present.team, target)

  @holds.forget_ended(now)
  if has_team_changed
      or @holds.among(@shown.team, at) != @advice.held
      or not @advice.can_be_kept(
        @advice.setting(@land, @shown.team, at, target),
        @findings.expected,
      ) {
    @advice = advise(@land, @posts, @shown, @holds, @findings.expected, at, target)
  }

  proof advice.every_crew_gets_home(@advice, @land, @advice.setting(@land, @shown.team, at, target))
}

// While the status file is lost, having no report says nothing of where a crew is.
fn compare_rota(file: RotaFile, outage: Text?, reports: [Report], when: When) -> Findings {
  proved require crews.is_one_for_each_crew(reports) and when.at == when.now

  if outage is none and file.rota is some(known) {
    known.compare(reports, when)
  } else {
    Findings {}
  }
}

// Plans the moves for the team on show, without the crews that are held when they'd set off.
fn advise(
  land: County,
  posts: [Post],
  shown: Outlook,
  holds: Holds,
  expected: [CoverCrew],
  start: Moment,
  target: Duration,
) -> Advice {
  proved require land.has_posts(posts, target)
    and shown.is_of(land, units.crews_of(shown.team), target)
  claim every suggestion in result.suggestions { suggestion.gets_home(land, start) }

  made = Advice.new(land, posts, shown, holds.among(shown.team, start), expected, start, target)
  proof advice.every_crew_gets_home(made, land, made.setting(land, shown.team, start, target))
  made
}

// Releases the crew if it's held, and otherwise holds it if it's free.
pub fn Desk.toggle_hold(edit self, crew: Str) {
  spec was_held = (old @holds).is_held(crew, old @now)
  spec is_free = any unit in (old @present).team { unit.crew.name == crew }
  claim @holds.end_of(crew)
    == if was_held { none } else if is_free { @now + 20m } else { (old @holds).end_of(crew) }
  claim @holds.differ_only_in(old @holds, crew)

  // Rule 13.
  claim identical(self, Desk { ..old self, holds: @holds, advice: @advice })
  claim @advice.extra == old @advice.extra

  if @holds.has(crew, @now) {
    @holds.release(crew)
  } else if @present.team.any(unit => unit.crew.name == crew) {
    @holds.add(crew, @now)
  } else {
    return
  }

  @advice =
    advise(@land, @posts, @shown, @holds, @findings.expected, @chosen else @now, @limits.target)
}

fn Desk.show(edit self, chosen: Moment?) {
  claim @reports == old @reports and @now == old @now and @heeds_rota()
  claim @holds.remain_of(old @holds, @now)

  @settle(@reports, @outage, @now, chosen)
}

pub fn Desk.show_later(edit self) {
  at = @when().at
  @show(@shift_changes.first_where(change => change.at > at)?.at else @chosen)
}

// Before the first shift change comes the present.
pub fn Desk.show_earlier(edit self) {
  at = @when().at
  @show(@shift_changes.last_where(change => change.at < at)?.at)
}

pub fn Desk.show_present(edit self) { @show(none) }
