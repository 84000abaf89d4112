// Why the evidence keeps up with the lines that it's told of.
part of evidence

pub proof fn noting_keeps_up(before: Calls, after: Calls, history: [Event], event: Event) {
  require before.are_those_of(history)
  require every key: Text, at: Moment {
    after.times.has((key, at)) == (before.times.has((key, at)) or is_call(event, key, at))
  }

  claim after.are_those_of(history + [event])
}

pub proof fn joining_keeps_up(
  joined: Calls,
  first: Calls,
  second: Calls,
  earlier: [Event],
  later: [Event],
) {
  require first.are_those_of(earlier) and second.are_those_of(later)
  require joined.are_union_of(first, second)
  claim joined.are_those_of(earlier + later)
}
