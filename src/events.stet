// The status file's rules as the claims state them, in terms of all that the ledger has been told.
// None of this is run.
import ./bad_lines { Mention }
import ./county { name_key }
import ./crews { Report }
import ./dating { Arrival }

// What the ledger has been told of a crew. `doubted` is a bad line that has `name` in it, and that
// may have been written as late as `until`. `postdated` is a line that was dated too far ahead.
pub type Event = heard(Report) | doubted(name: Text, until: Moment) | postdated(Report)

// Whether `other` says that the crew is busy or resting, at just the time of the `free` line.
spec fn is_tied_with(other: Report, free: Report) -> Bool {
  other.status is :busy | :resting
    and name_key(other.crew) == name_key(free.crew)
    and other.at == free.at
}

// Whether `event` leaves a free line standing. `is_below` says that it came after that line.
pub spec fn leaves_free(event: Event, is_below: Bool, free: Report) -> Bool {
  match event {
    :heard(other) => name_key(other.crew) != name_key(free.crew)
      or (other.at <= free.at
        and not is_tied_with(other, free)
        and (not is_below or other.status is :free(_)))
    :doubted(name, until) =>
      name_key(name) != name_key(free.crew) or (until <= free.at and not is_below)
    :postdated(other) => not is_tied_with(other, free)
  }
}

// Rules 7 and 8. A good line said just this, and it wasn't late: no line about the crew may be
// newer. Nor has any line since then been bad, or said that the crew isn't free.
pub spec fn is_vouched_for(history: [Event], free: Report) -> Bool {
  any own in 0..history.size {
    history[own] == :heard(free)
      and every other in 0..history.size { leaves_free(history[other], other > own, free) }
  }
}

pub spec fn is_call(event: Event, key: Str, at: Moment) -> Bool {
  event is :heard(report) | :postdated(report)
    and report.status is :busy | :resting
    and name_key(report.crew) == key
    and report.at == at
}

pub spec fn is_believable(at: Moment, arrival: Arrival) -> Bool {
  if arrival is :added(now) | :found(now) { at - now <= 1m } else { true }
}

// Whether `event` doubts the name, until the time beside it or else until the line was added. In a
// live file, a time that's up to 15 minutes ahead is never cut back to that.
pub spec fn is_doubt_of(event: Event, named: Mention, arrival: Arrival) -> Bool {
  event is :doubted(name, until)
    and name == named.name
    and (if arrival is :added(now) | :found(now)
        and named.after is some(at)
        and 0s < at - now <= 15m {
          until >= at
        })
    and if named.at() is some(at) and is_believable(at, arrival) {
      until == at
    } else {
      if arrival is :added(now) { until >= now }
    }
}

pub spec fn are_doubts_of(events: [Event], named: [Mention], arrival: Arrival) -> Bool {
  events.size == named.size
    and every i in 0..named.size { is_doubt_of(events[i], named[i], arrival) }
}
