// Gives a bad status line its date. The line may have been a call, so the date is what a free line
// has to be as new as, before the crew counts again.
import ./bad_lines { Mention, Stretch }
import ./crews

// A line that's dated further ahead than this may have a mistyped date, and not just a fast clock.
const max_lead = 15m

// How a line came to be read, and what our clock then said.
pub type Arrival =
  | added(Moment)  // to a live file, so it was written just now
  | found(Moment)  // in a live file that's read from the top, so it may be old
  | replayed       // so no time is ahead of the clock

// How far a time is ahead of a live clock.
fn Arrival.lead(self, at: Moment) -> Duration? {
  match self {
    :added(now) | :found(now) => at - now
    :replayed => none
  }
}

// A time that's too far ahead would outrank every true report until it came.
pub fn Arrival.believes(self, at: Moment) -> Bool {
  not (@lead(at) is some(lead) and lead > crews.max_clock_skew)
}

// A bad line has its own time, or else we only know that it's no older than some other.
pub type Date = own(Moment) | no_earlier_than(Moment)

// The date of a bad line, for one name in it. `newest_above` is the latest time of the good lines
// above it.
pub fn Arrival.date(self, named: Mention, newest_above: Moment) -> Date {
  if @own_time(named.at()) is some(at) { return :own(at) }
  :no_earlier_than(@earliest(named.after, newest_above))
}

// The time just before a name is the line's own, if there is one and it can be believed.
pub fn Arrival.own_time(self, beside_name: Moment?) -> Moment? {
  at = try beside_name
  if @believes(at) { at } else { none }
}

// The earliest date for a line with no time of its own.
fn Arrival.earliest(self, before_name: Moment?, newest_above: Moment) -> Moment {
  // A time that's a little ahead is by its sender's clock, as the sender's free lines are.
  if before_name is some(at) and @lead(at) is some(lead) and 0s < lead <= max_lead {
    return max(at, newest_above)
  }

  if self is :added(now) { max(now, newest_above) } else { newest_above }
}

// The earliest time that a free line can have after this one. A line with no time of its own is
// newer than its crew's last, so sending that one again doesn't undo it.
pub fn Date.free_from(self, crews_last_line: Moment?) -> Moment {
  match self {
    :own(at) => at
    :no_earlier_than(at) => if crews_last_line is some(last) { max(at, last + 1ms) } else { at }
  }
}

// Bad lines that are kept to be dated later, for a crew whose name isn't known yet. Each stretch
// keeps its time only if that can be believed, and has the earliest date for a name with none.
pub type Garbled { earliest: Map<Stretch, Moment> = Map() }

pub fn Garbled.new() -> Garbled { Garbled {} }

pub fn Garbled.add(edit self, line: [u8], arrival: Arrival, newest_above: Moment) {
  for stretch in bad_lines.stretches(line) {
    if stretch.key.is_empty() { continue }
    earliest = arrival.earliest(stretch.at, newest_above)
    @keep(Stretch { ..stretch, at: arrival.own_time(stretch.at) }, earliest)
  }
}

pub fn Garbled.add_all(edit self, more: Garbled) {
  for stretch, earliest in more.earliest { @keep(stretch, earliest) }
}

fn Garbled.keep(edit self, take stretch: Stretch, earliest: Moment) {
  edit known = @earliest.get_or_insert(stretch, earliest)
  known = max(known, earliest)
}

// The same lines, if each may have been written as late as `now`, whatever time it gives.
pub fn Garbled.as_new_as(self, now: Moment) -> Garbled {
  var redated = Garbled {}
  for stretch, earliest in @earliest {
    redated.keep(Stretch { ..stretch, at: none }, max(earliest, now))
  }

  redated
}

// The date of the newest line that has the name with this key.
pub fn Garbled.date_for(self, key: Str) -> Moment? {
  var newest: Moment? = none
  for stretch, earliest in @earliest {
    for named in stretch.mentions(key) {
      date = named.at() else earliest
      newest = max(date, newest else date)
    }
  }

  newest
}
