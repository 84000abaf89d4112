// Which moves are marked as safe only after the moves above them.
import random
import ./county { PlaceId }
import ./desk { Desk }
import ./samples { demo, demo_desk, free_line, lineup, moment, rota_desk }
import ./screens { colors_of, headings, listed, listed_moves, warning }

fn five_crews() -> Text {
  lineup(["Harbor", "Elm Park", "Ring Road", "Harbor", "Oakley"])
}

const five_moves: List<Text> = [
  "M3 to Eastwick +14,300",
  "M1 to Brookvale +7,000",
  "M4 to Old Town +1,500",
  "M2 to Northgate +1,100!",
  "M5 to Stonebridge +1,200!",
]

test "a move that may lose cover if one above it is skipped has a warning" {
  expect headings(demo_desk(five_crews())) == five_moves
}

test "the warning is a line of its own, in a warning color" {
  desk = demo_desk(five_crews())
  expect colors_of(warning, desk, :moves) == [:yellow, :yellow]
}

test "moves that gain whichever are made have no warning" {
  expect headings(demo_desk(lineup(["Old Town"; 4])))
    == ["M1 to Stonebridge +25,800", "M2 to Elm Park +15,600", "M3 to Eastwick +9,000"]
}

test "a forecast's moves have warnings of their own" {
  var desk = demo_desk(five_crews() + free_line("12:00", "M6", "Elm Park", "13:00"))
  expect headings(desk).size == 5 and headings(desk)[4] == "M6 to Northgate +1,100!"
  expect listed(desk, :moves).count(warning) == 1
  desk.show_later()
  expect desk.chosen == moment("13:00") and headings(desk) == five_moves
}

test "a warning appears as soon as the clock puts the move's arrival at a shift end" {
  lines = lineup(["Old Town", "Fernhill", "Fernhill", "Mere End"])
    + free_line("12:00", "M5", "Stonebridge", "12:14")
  var desk = demo_desk(lines)
  above: List<Text> = ["M2 to Stonebridge +18,800", "M3 to Elm Park +11,600"]
  expect headings(desk) == above + ["M4 to Eastwick +2,100"]
  desk.tick(moment("12:01") - 1ms)
  expect headings(desk) == above + ["M4 to Eastwick +2,100"]
  desk.tick(moment("12:01"))
  expect headings(desk) == above + ["M4 to Eastwick +2,100!"]
}

// The places with cover at `at`, if just the listed moves with these numbers are made.
fn covered_after(desk: Desk, made: [Int], at: Moment) -> Set<PlaceId> {
  var covered = Set<PlaceId>()
  for unit in desk.shown.team {
    if unit.crew.duty.shift_end <= at { continue }
    own = made.first_where(number => desk.advice.suggestions[number].crew == unit.crew)
    station = if own is some(number) {
      desk.advice.suggestions[number].move.post
    } else {
      unit.from_here
    }

    for area in 0..desk.land.places.size {
      if station.time(area) is some(drive) and drive <= 8m { covered.add(area) }
    }
  }

  for crew in desk.findings.expected {
    if crew.expected_from is some(start) and desk.when().at < start <= at < crew.duty.shift_end {
      covered.extend(desk.land.places_near(crew.duty.base, 8m))
    }
  }

  covered
}

fn residents(desk: Desk, areas: Set<PlaceId>) -> Int {
  areas.keys().sum(area => Int(desk.land.places[area].population))
}

// Makes each listed move after every choice of those above it.
fn expect_true_warnings(desk: Desk) {
  items = listed_moves(desk)
  expect items.size == desk.advice.suggestions.size
  for number, item in items {
    arrival = desk.when().at + desk.advice.suggestions[number].move.drive_there
    var always_won = Set.of(List.filled_by(desk.land.places.size, area => PlaceId(area)))
    var ever_lost = Set<PlaceId>()
    for choice in 0..(1 << number) {
      made =
        List.filled_by(number, above => Int(above)).filter(above => ((choice >> above) & 1) == 1)
      before = covered_after(desk, made, arrival)
      after = covered_after(desk, made + [Int(number)], arrival)
      expect item.ends_with(warning) or residents(desk, after) > residents(desk, before)
      always_won.retain_all(after.difference(before))
      ever_lost.add_all(before.difference(after))
    }

    expect item.ends_with(warning)
      == (number >= 2 and residents(desk, always_won) <= residents(desk, ever_lost))
  }
}

test "a move gains whichever of those above it are made, or else warns just as its worst case says" (
  seed: u64,
) {
  var rng = random.new(seed), lines = "", now = moment("12:00")
  places = demo().places

  // The crews start in a few places, so that most have a move, and some go off during the drives.
  haunts = List.filled_by(2 + rng.below(4), _ => places[rng.below(places.size)].name)
  for number in 0..4 + rng.below(4) {
    place = haunts[rng.below(haunts.size)]
    remaining = if rng.below(3) == 0 { 1m * (3 + rng.below(25)) } else { 8h }
    lines.add("{now},M{number},free,{place},{place},{now + remaining}\n")
  }

  var desk = demo_desk(lines)
  if each(false, true) {
    rows = List.filled_by(3, number => {
      start = now + 1m * (1 + rng.below(20))
      "R{number},{places[rng.below(places.size)].name},{start},{start + 1m * (1 + rng.below(40))}\n"
    })

    desk = rota_desk(lines, rows.join(""))
  }

  if rng.below(3) == 0 { desk.show_later() }
  for _ in 0..4 {
    expect_true_warnings(desk)
    now += 20s * rng.below(10)
    desk.tick(now)
  }
}
