import ./crews { CoverCrew }
import ./samples {
  Member, Minutes, Sketch, Spot, busy_line, desk_with, free_line, moment, still_on, two_free,
  valley,
}

test "a call opens a gap" {
  var desk = desk_with(two_free())
  expect desk.shown.covered == 5200 and desk.shown.gaps == [2]
  desk.follow((two_free() + busy_line("12:01", "M2")).into_bytes(), moment("12:01"))
  expect desk.shown.covered == 1200 and desk.shown.gaps == [3, 2]
  expect desk.shown.nearest(3) == ("M1", 20m)
}

test "a crew's cover moves with it" {
  var desk = desk_with(two_free())
  desk.follow((two_free() + free_line("12:05", "M1", "Birch")).into_bytes(), moment("12:05"))
  expect desk.shown.depths == [1, 1, 1, 1]
}

test "cover is lost to silence and to a shift's end, with no new line" {
  var desk = desk_with(free_line("12:00", "M1", "Ash", "12:10") + free_line("12:00", "M2", "Dale"))
  desk.tick(moment("12:10"))
  expect desk.shown.covered == 4000
  desk.tick(moment("12:31"))
  expect desk.shown.covered == 0 and desk.shown.nearest(0) is none
}

test "nobody counts while the file can't be read" {
  var desk = desk_with(two_free())
  desk.lose_file("it's gone", moment("12:01"))
  expect desk.shown.covered == 0 and desk.outage == "it's gone"
  desk.follow(two_free().into_bytes(), moment("12:02"))
  expect desk.shown.covered == 5200 and desk.outage is none
}

test "a late free line doesn't undo a garbled one, though the file was lost for a while" {
  var desk = desk_with(two_free())
  contents = two_free() + "M2,busy\n" + free_line("12:04", "M2", "Dale")
  if each(false, true) { desk.follow(contents, moment("12:05")) }
  desk.lose_file("it's gone", moment("12:05"))
  desk.follow(contents, moment("12:06"))
  expect desk.shown.covered == 1200
}

fn three_shifts() -> Text {
  free_line("12:00", "M1", "Ash", "15:00")
    + free_line("12:00", "M2", "Dale", "12:20")
    + free_line("12:00", "M3", "Cedar", "15:00")
}

test "each shift end has its forecast" {
  var desk = desk_with(three_shifts())
  expect desk.shift_changes == [
    ShiftChange { at: moment("12:20"), leaving: ["M2"], covered: 1230 },
    ShiftChange { at: moment("15:00"), leaving: ["M1", "M3"], covered: 0 },
  ]

  desk.show_later()
  expect desk.shown.gaps == [3] and desk.present.covered == 5230
  for _ in 0..2 { desk.show_later() }
  expect desk.chosen == moment("15:00") and desk.shown.covered == 0
  for _ in 0..3 { desk.show_earlier() }
  expect desk.chosen is none and desk.shown.covered == 5230
}

test "a forecast follows the file, and gives way to the present when its time comes" {
  var desk = desk_with(three_shifts())
  desk.show_later()
  desk.follow((three_shifts() + busy_line("12:01", "M1")).into_bytes(), moment("12:01"))
  expect desk.chosen == moment("12:20") and desk.shown.covered == 230
  desk.tick(moment("12:20"))
  expect desk.chosen is none and desk.shown.covered == 230
}

test "a move is withdrawn once there's no time left for it" {
  var desk = desk_with(free_line("12:00", "M1", "Ash", "12:45"))
  desk.tick(moment("12:05") - 1ms)
  expect desk.advice.suggestions.map(advised => advised.move.post.place) == [3]
  desk.tick(moment("12:05"))
  expect desk.advice.suggestions.map(advised => advised.move.post.place) == [1]
}

test "a move that only time makes helpful appears within a minute" {
  var desk = desk_with(free_line("12:00", "M1", "Ash") + free_line("12:00", "M2", "Dale", "12:21"))
  desk.tick(moment("12:01") - 1ms)
  expect desk.summary() == [("M1", 1, 30, moment("19:55"))]
  desk.tick(moment("12:02"))
  expect desk.summary() == [("M1", 3, 2800, moment("19:40"))]
}

test "a move's numbers change as soon as it would arrive after a shift end" {
  var desk = desk_with(free_line("12:00", "M1", "Ash") + free_line("12:00", "M2", "Ash", "12:21"))
  desk.tick(moment("12:01") - 1ms)
  expect desk.summary() == [("M1", 3, 4000, moment("19:40")), ("M2", 1, 30, moment("12:16"))]
  desk.tick(moment("12:01"))
  expect desk.summary() == [("M1", 3, 2800, moment("19:40")), ("M2", 1, 30, moment("12:16"))]
  expect desk.advice.suggestions[0].move.lost == [0, 1]
}

test "a forecast's moves set off at its time, and only use crews that are still on" {
  lines = free_line("12:00", "M1", "Ash", "12:45") + free_line("12:00", "M2", "Dale", "12:20")
  var desk = desk_with(lines)
  desk.show_later()
  expect desk.advice.suggestions.map(advised => (advised.crew.name, advised.move.gain))
    == [("M1", 30)]
}

fn Desk.moved(self) -> List<Text> { @advice.suggestions.map(advised => advised.crew.name) }

test "a hold lasts exactly 20 minutes, and its move is back at once" {
  var desk = desk_with(free_line("12:00", "M1", "Ash"))
  desk.toggle_hold("M1")
  expect desk.moved().is_empty() and desk.shown.covered == 1200
  desk.tick(moment("12:20") - 1ms)
  expect desk.moved().is_empty()
  desk.tick(moment("12:20"))
  expect desk.moved() == ["M1"]

  // The clock is set back.
  desk.tick(moment("12:19"))
  expect desk.moved() == ["M1"]
}

test "a crew that's released and held again gets a new 20 minutes" {
  var desk = desk_with(free_line("12:00", "M1", "Ash"))
  desk.toggle_hold("M1")
  desk.tick(moment("12:05"))
  desk.toggle_hold("M1")
  expect desk.moved() == ["M1"]
  desk.toggle_hold("M1")
  expect desk.holds.until("M1", desk.now) == moment("12:25")
}

test "a hold outlasts a lost file, and a report that spells the name another way" {
  var desk = desk_with(free_line("12:00", "M1", "Ash"))
  desk.toggle_hold("M1")
  desk.lose_file("it's gone", moment("12:01"))
  desk.follow(free_line("12:02", "m1", "Ash").into_bytes(), moment("12:02"))
  expect desk.moved().is_empty() and desk.shown.covered == 1200
  desk.toggle_hold("m1")
  expect desk.moved() == ["m1"]
}

test "a hold stays with its crew when the others come and go" {
  lines = free_line("12:00", "M2", "Ash")
  var desk = desk_with(lines)
  desk.toggle_hold("M2")
  desk.follow((lines + free_line("12:01", "M1", "Ash")).into_bytes(), moment("12:01"))
  expect desk.moved() == ["M1"]
}

test "a forecast for the moment when a hold ends offers its crew's move" {
  var desk = desk_with(free_line("12:00", "M1", "Ash") + free_line("12:00", "M2", "Dale", "12:20"))
  delay = each(0s, 1ms)
  desk.tick(moment("12:00") + delay)
  desk.toggle_hold("M1")
  desk.show_later()
  expect desk.moved().has("M1") == (delay == 0s)
}

type Few = Int where 0 <= it < 4
type Soon = Int where 0 <= it <= 60
type Step = frees(Few, Few, Few, Soon) | calls(Few) | waits(Soon) | holds(Few) | later | earlier

// What the screen would say of each suggestion.
fn Desk.summary(self) -> List<(Text, Int, Int, Moment)> {
  @advice.suggestions.map(advised => {
    (advised.crew.name, Int(advised.move.post.place), advised.move.gain, advised.leave_by())
  })
}

test "nothing that the desk keeps goes stale" (steps: [Step; 12]) {
  var desk = desk_with(""), lines = "", now = moment("12:00")
  var recent = List<(Moment, (List<CoverCrew>, List<Size>), List<(Text, Int, Int, Moment)>)>()
  var called = Set<(Few, Moment)>(), tie_count = 0
  names = valley().places.map(place => place.name)
  for step in steps {
    match step {
      :frees(crew, place, base, left) => {
        lines.add("{now},M{crew},free,{names[place]},{names[base]},{now + 1m * left}\n")
        if called.has((crew, now)) { tie_count += 1 }
      }
      :calls(crew) => {
        lines.add("{now},M{crew},busy\n")
        called.add((crew, now))
      }
      :waits(minutes) => now += 15s * minutes
      :holds(crew) => desk.toggle_hold("M{crew}")
      :later => desk.show_later()
      :earlier => desk.show_earlier()
    }

    desk.follow(lines, now)
    var fresh = Desk.new(valley(), desk.limits, :live, now)
    (fresh.chosen, fresh.holds) = (desk.chosen, desk.holds)
    fresh.follow(lines, now)
    expect desk.shown.depths == fresh.shown.depths and desk.shift_changes == fresh.shift_changes
    expect desk.advice.extra == fresh.advice.extra and desk.lines.problem_count() == tie_count

    // The moves may be the ones that the same crews were given less than a minute earlier, with
    // the same ones held.
    (at, on_show, held) = (fresh.when().at, fresh.shown.crews(), fresh.advice.held)
    recent.retain(((start, team, _)) => team == (on_show, held) and 0s <= at - start < 1m)
    recent.push((at, (on_show, held), fresh.summary()))
    expect recent.any(((_, _, summary)) => summary == desk.summary())

    for advised in desk.advice.suggestions {
      won = advised.move.won.sum(area => Int(desk.land.places[area].population))
      lost = advised.move.lost.sum(area => Int(desk.land.places[area].population))
      expect won - lost == advised.move.gain
    }
  }
}

// Makes the listed moves from the top down, and counts who is covered as each one arrives.
fn expect_true_moves(desk: Desk, sketch: Sketch, team: [Member], target: Minutes) {
  minutes = sketch.minutes()
  var made = copy team
  for advised in desk.advice.suggestions {
    unit = advised.crew.name.to_int() else panic("a crew is named by its position")
    (member, post) = (team[unit], Spot(advised.move.post.place))
    arrival = desk.when().at - moment("12:00") + 1m * minutes[member.place][post]
    expect arrival + 1m * minutes[post][member.base] < 1m * member.remaining

    var alone = copy team
    alone[unit].place = post
    expect sketch.covered(still_on(alone, arrival), target)
      > sketch.covered(still_on(team, arrival), target)

    before = still_on(made, arrival)
    made[unit].place = post
    after = still_on(made, arrival)
    expect advised.move.gain > 0
    expect sketch.covered(after, target) == sketch.covered(before, target) + advised.move.gain

    (had, has) = (sketch.reached(before, target), sketch.reached(after, target))
    expect Set.of(advised.move.won) == has.difference(had)
    expect Set.of(advised.move.lost) == had.difference(has)
  }
}

test "every listed move is true on arrival, in forecasts too, as the clock runs" (
  drawn: Sketch,
  ring: [Minutes; 6],
  team: [Member; 4],
  target: Minutes,
  waits: [Soon; 12],
) {
  sketch = drawn.with_ring(ring)
  var now = moment("12:00"), lines = ""
  for unit, member in team {
    lines.add("{now},{unit},free,P{member.place},P{member.base},{now + 1m * member.remaining}\n")
  }

  var desk = Desk.new(sketch.county(), Limits { target: 1m * target, silent_after: 1h }, :live, now)
  desk.follow(lines.into_bytes(), now)
  if each(false, true) { desk.show_later() }
  for wait in waits {
    expect_true_moves(desk, sketch, team, target)
    now += 2s * wait
    desk.tick(now)
  }
}
