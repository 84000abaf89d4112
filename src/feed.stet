// The crews' reports and the problems in the status file, whether that's live or replayed.
import ./county { County }
import ./crews { Report }
import ./events { Event }
import ./live { Live }
import ./reader { Problem, Reader }
import ./replay { Replay }

pub type Mode = live | replay

pub type Feed = live(Live) | replay(Replay)

pub fn Feed.new(mode: Mode) -> Feed {
  match mode {
    :live => :live(Live.new())
    :replay => :replay(Replay.new())
  }
}

pub fn Feed.is_replay(self) -> Bool { self is :replay(_) }

fn Feed.file(self) -> read Reader {
  match self {
    :live(followed) => followed.file
    :replay(played) => played.file
  }
}

// All the lines that still count.
pub spec fn Feed.told(self) -> [Event] {
  match self {
    :live(followed) => followed.told()
    :replay(played) => played.file.ledger.history
  }
}

pub spec fn Feed.has_read(self, contents: [u8]) -> Bool { @file().has_read(contents) }

pub spec fn Feed.has_reached(self, now: Moment) -> Bool {
  if self is :replay(played) { played.has_reached(now) } else { true }
}

// `contents` is the whole file.
pub fn Feed.update(edit self, contents: [u8], land: County, now: Moment) {
  claim @is_replay() == (old self).is_replay() and @has_read(contents)
  claim if not @is_replay() { (old self).told().is_prefix_of(@told()) }
  claim before Live.update(_, _, _, at) { at == now }

  match edit self {
    :live(followed) => followed.update(contents, land, now)
    :replay(played) => played.update(contents, land)
  }
}

// Lets the reports whose time has come take effect, and returns each crew's newest.
pub fn Feed.advance(edit self, now: Moment) -> List<Report> {
  claim result == @reports(now) and @has_reached(now)

  if edit self is :replay(played) { played.advance(now) }
  @reports(now)
}

pub fn Feed.reports(self, now: Moment) -> List<Report> {
  claim crews.is_one_for_each_crew(result)
  claim if self is :live(followed) { result == followed.reports() }

  match self {
    :live(followed) => followed.reports()
    :replay(played) => played.reports(now)
  }
}

// The problems that go away once the file says more.
fn Feed.passing_problems(self) -> List<Problem> {
  var found = List<Problem>()
  if @file().unfinished_problem() is some(problem) { found.push(problem) }
  if self is :live(followed) { found.append(followed.outdated_problems()) }
  found
}

pub fn Feed.problem_count(self) -> Size { @file().problems.size + @passing_problems().size }

// The passing problems come first, and then the bad lines from the newest back.
pub fn Feed.problem(self, number: Size) -> Problem {
  require number < @problem_count()

  @passing_problems().get(number) else @file().problems[@problem_count() - 1 - number]
}
