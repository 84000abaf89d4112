// Why no crew counts twice at one time.
part of rota

// Rule 11, for any time that a forecast is for.
pub proof fn nobody_counts_twice(found: Findings, reports: [Report], when: When, at: Moment) {
  require crews.is_one_for_each_crew(reports)
    and found.are_safe(reports, when)
    and when.at == when.now

  spec free = crews.free_crews(reports, when)
  claim crews.on_shift(free + found.expected, at).all_distinct(crew => name_key(crew.name))

  // A free crew's next shift is only expected if it starts once the reported one has ended.
  prove every own in free {
    every relief in found.expected { not are_on_together(relief, own) }
  }

  on_shift_are_distinct(free + found.expected, at)
}

proof fn on_shift_are_distinct(team: [CoverCrew], at: Moment) {
  require counts_once(team)
  claim crews.on_shift(team, at).all_distinct(crew => name_key(crew.name))

  if not team.is_empty() { on_shift_are_distinct(team[..team.size - 1], at) }
}
