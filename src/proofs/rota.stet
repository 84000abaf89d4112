// Why no crew counts twice at one time.
part of rota

// Rule 11, for any time that a forecast is for.
pub proof fn nobody_counts_twice(found: Findings, reports: [Report], when: When, at: Moment) {
  require crews.is_one_for_each_crew(reports)
    and found.are_safe(reports, when)
    and when.at == when.now

  spec free = crews.free_crews(reports, when)
  claim crews.on_shift(free + found.expected, at).all_distinct(crew => name_key(crew.name))

  prove counts_once(free)
  prove every own in free {
    every relief in found.expected { not are_on_together(relief, own) }
  } by {
    follows_reported_shift(found, reports, when, own)
  }

  join_counts_once(free, found.expected)
  on_shift_are_distinct(free + found.expected, at)
}

proof fn follows_reported_shift(found: Findings, reports: [Report], when: When, own: FreeCrew) {
  require found.are_safe(reports, when) and when.at == when.now
  require any report in reports {
    crews.is_report_of(report, own) and crews.is_cover(report, when)
  }

  claim every relief in found.expected { not are_on_together(relief, own) }
}

proof fn join_counts_once(first: [FreeCrew], second: [FreeCrew]) {
  require counts_once(first) and counts_once(second)
  require every a in first {
    every b in second { not are_on_together(b, a) }
  }

  claim counts_once(first + second)
}

proof fn on_shift_are_distinct(team: [FreeCrew], at: Moment) {
  require counts_once(team)
  claim crews.on_shift(team, at).all_distinct(crew => name_key(crew.name))

  if not team.is_empty() { on_shift_are_distinct(team[..team.size - 1], at) }
}
