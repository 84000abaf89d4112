import ./samples { minute }

fn free_until(end: Int) -> Status { :free(Duty { place: 0, base: 0, shift_end: minute(end) }) }

fn report(crew: Str, at: Int, status: Status) -> Report { Report { crew, at: minute(at), status } }

fn asked(now: Int, at: Int) -> When { When { now: minute(now), at: minute(at), silent_after: 30m } }

test "only a free crew is cover" {
  newest = [
    report("busy", 50, :busy),
    report("resting", 50, :resting),
    report("off", 50, :off),
    report("unclear", 50, :unclear),
    report("silent", 0, free_until(600)),
    report("ended", 50, free_until(55)),
    report("free", 50, free_until(600)),
  ]
  expect free_crews(newest, asked(60, 60)).map(crew => crew.name) == ["free"]
}

test "a crew goes silent just after the limit" {
  heard = report("M1", 0, free_until(600))
  expect heard.standing(asked(30, 30)) is :free
  expect heard.standing(When { now: minute(30) + 1ms, at: minute(31), silent_after: 30m })
    is :silent
}

test "a forecast ends shifts, but makes nobody silent" {
  heard = report("M1", 0, free_until(600))
  expect heard.standing(asked(0, 599)) is :free and heard.standing(asked(0, 600)) is :off
}

test "a report from the future isn't cover, as after the clock is set back" {
  expect report("M1", 1, free_until(600)).standing(asked(0, 0)) is :free
  expect report("M1", 2, free_until(600)).standing(asked(0, 5)) is :unclear
}

test "a late report is ignored, and a tie goes to the later line" {
  var roster = Roster.new()
  roster.record(report("M2", 10, :busy))
  roster.record(report("m2", 9, free_until(600)))
  roster.record(report("M1", 10, free_until(600)))
  roster.record(report("M1", 10, :resting))
  expect roster.reports() == [report("M1", 10, :resting), report("M2", 10, :busy)]
}
