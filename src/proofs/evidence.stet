// Why the evidence keeps up with the lines that it's told of.
part of evidence

pub proof fn noting_keeps_up(before: Calls, after: Calls, history: [Event], event: Event) {
  require before.are_those_of(history)
  require every key: Text, at: Moment {
    after.times.has((key, at)) == (before.times.has((key, at)) or is_call(event, key, at))
  }

  claim after.are_those_of(history + [event])
}

// Rules 7 and 8, for the lines that have gone.
pub proof fn no_rival_leaves_free(earlier: Evidence, gone: [Event], free: Report) {
  require earlier.calls.are_those_of(gone)
    and every event in gone { earlier.outdates_before(event) }
  claim if free.status is :free(_) and earlier.rival(free) is none {
    every event in gone { leaves_free(event, false, free) }
  }
}
