// Compares the desk with a slow model of the rota's rules, as the clock runs. Times here are whole
// minutes after noon.
import ./desk { Desk, Limits }
import ./samples { Brief, Member, Minutes, Relief, Sketch, Spot, minute, rota_header }

type Word = free | stale | busy | off | nothing

// What a crew said at noon, and its shifts. Each starts a minute less than its `start` after the
// last, so some are back to back.
data Drawn { word: Word, member: Member, shifts: [Relief; 2] }

// A crew's time at one place. A reported one has no start.
data Stint { crew: Text, place: Spot, base: Spot, start: Int?, end: Int }

fn Drawn.line(self, name: Str) -> Text {
  free = "{name},free,P{@member.place},P{@member.base},{minute(@member.remaining)}\n"
  match @word {
    :free => "{minute(0)},{free}"
    :stale => "{minute(-200)},{free}"
    :busy | :off => "{minute(0)},{name},{@word.name}\n"
    :nothing => ""
  }
}

fn Drawn.rota(self, name: Str) -> List<Stint> {
  var stints = List<Stint>(), end = 0
  for shift in @shifts {
    start = end + shift.start - 1
    end = start + shift.length
    stints.push(Stint { crew: name, place: shift.base, base: shift.base, start, end })
  }

  stints
}

// The stints that count, going by what's known at `now`.
fn Drawn.counted(self, name: Str, now: Int) -> List<Stint> {
  Member { place, base, remaining } = @member
  is_away = @word is :off | :nothing or (@word is :free | :stale and remaining <= now)
  is_free = @word is :free and remaining > now
  expected = @rota(name).filter(stint => {
    stint.start is some(start) and start > now and (is_away or (is_free and remaining <= start))
  })

  if is_free {
    expected + [Stint { crew: name, place, base, start: none, end: remaining }]
  } else {
    expected
  }
}

fn on_at(stints: [Stint], at: Int) -> List<Stint> {
  stints.filter(stint => (stint.start else at) <= at < stint.end)
}

fn spots(stints: [Stint], at: Int) -> List<Spot> { on_at(stints, at).map(stint => stint.place) }

// Makes the listed moves from the top down, and counts who is covered as each one arrives.
fn expect_true_moves(desk: Desk, sketch: Sketch, stints: [Stint], at: Int, target: Minutes) {
  minutes = sketch.minutes()
  var made = copy stints
  for number, advised in desk.advice.suggestions {
    own = stints.find_where(
      stint => stint.crew == advised.crew.name and on_at(stints, at).has(stint)
    ) else panic("only a crew that's on shift can be moved")
    (stint, post) = (stints[own], Spot(advised.move.post.place))
    arrival = at + minutes[stint.place][post]
    expect arrival + minutes[post][stint.base] < stint.end

    var alone = copy stints
    alone[own].place = post
    expect sketch.covered(spots(alone, arrival), target)
      > sketch.covered(spots(stints, arrival), target)

    before = spots(made, arrival)
    made[own].place = post
    after = spots(made, arrival)
    expect sketch.covered(after, target) == sketch.covered(before, target) + advised.move.gain
    (had, has) = (sketch.reached(before, target), sketch.reached(after, target))
    expect Set.of(advised.move.won) == has.difference(had)
    expect Set.of(advised.move.lost) == had.difference(has)

    without_relief = sketch.reached(spots(on_at(made, at), arrival), target)
    relying = sketch.reached([stint.place], target).intersection(has).difference(without_relief)
    expect desk.relying_on_relief(number)
      == relying.keys().sum(area => Int(sketch.populations[area]))
  }
}

fn expect_true_forecasts(desk: Desk, sketch: Sketch, stints: [Stint], target: Minutes) {
  times =
    Set.of(stints.map(stint => stint.end) + stints.filter_map(stint => stint.start)).keys().sorted()
  expect desk.shift_changes.map(change => (change.at, change.covered))
    == times.map(at => (minute(at), sketch.covered(spots(stints, at), target)))
}

test "forecasts and moves agree with the slow model, and the present is as with no rota" (
  drawn: Sketch,
  ring: [Minutes; 6],
  team: [Drawn; 4],
  target: Minutes,
  steps: [(Bool, Brief); 6],
) {
  sketch = drawn.with_ring(ring)
  var lines = "", rows = "", now = 0
  for number, crew in team {
    lines.add(crew.line("M{number}"))
    for stint in crew.rota("M{number}") {
      rows = "{stint.crew},P{stint.base},{minute(stint.start else 0)},{minute(stint.end)}\n" + rows
    }
  }

  limits = Limits { target: 1m * target, silent_after: 3h }
  var plain = Desk.new(sketch.county(), limits, :live, minute(0))
  var desk = Desk.new(sketch.county(), limits, :live, minute(0))
  desk.follow_rota(rota_header + rows)
  for (looks_ahead, wait) in steps {
    plain.follow(lines, minute(now))
    desk.follow(lines, minute(now))
    if looks_ahead { desk.show_later() }

    var stints = List<Stint>()
    for number, crew in team { stints.append(crew.counted("M{number}", now)) }
    at = (desk.when().at - minute(0)) / 1m
    names = desk.shown.crews().map(crew => crew.name)
    expect names == on_at(stints, at).map(stint => stint.crew) and Set.of(names).size == names.size
    expect desk.shown.covered == sketch.covered(spots(stints, at), target)
    expect_true_forecasts(desk, sketch, stints, target)
    expect_true_moves(desk, sketch, stints, at, target)

    expect desk.present.covered == plain.shown.covered
    if desk.chosen is none {
      expect desk.shown.depths == plain.shown.depths and desk.shown.gaps == plain.shown.gaps
      expect desk.advice.extra == plain.advice.extra
    }

    now += wait / 4
  }
}
