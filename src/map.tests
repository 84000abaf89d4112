import ./crews { Duty, CoverCrew }
import ./samples { valley }
import ./units

// Draws the valley with a free crew at each of these places.
fn drawn(places: [PlaceId], marks: Marks = Marks {}) -> Frame {
  var team = List<CoverCrew>()
  for number, place in places {
    team.push(CoverCrew {
      name: "M{number}",
      duty: Duty { place, base: 3 - place, shift_end: Moment.epoch() },
    })
  }

  var frame = Frame.new((60, 12))
  draw(edit frame, valley(), Outlook.new(valley(), units.locate(team, valley()), 8m), marks, 0)
  frame
}

// The pattern just north of each place, where no road or label is.
fn patterns(frame: Frame) -> Text {
  grid = Raster.new(valley(), frame.columns, frame.rows, 0, none)
  rows = frame.text().lines().map(line => line.char_list())
  valley().places.map(place => "{rows[grid.cell(place).1 - 2][grid.cell(place).0]}").join("")
}

test "each area is shaded by the number of crews in reach" {
  expect patterns(drawn([])) == "////"
  expect patterns(drawn([0, 0, 1])) == "▓▓░/"
  expect patterns(drawn([0, 2, 3])) == "░▒░░"
}

test "crews that share a place share a label" {
  text = drawn([0, 0, 1, 3, 3, 3]).text()
  expect text.contains("M0+M1") and text.contains("M2") and text.contains("3 crews")
}

test "expected crews are in brackets, and are counted apart from free ones" {
  (free, expected, label) = each(
    (0, 1, "(M0)"),
    (0, 2, "(M0)+(M1)"),
    (0, 3, "(3 crews)"),
    (2, 1, "M0+M1+(M2)"),
    (3, 1, "3 crews+(M3)"),
  )
  team = List.filled_by(free + expected, number => CoverCrew {
    name: "M{number}",
    duty: Duty { place: 0, base: 0, shift_end: Moment.epoch() + 8h },
    expected_from: if number < free { none } else { Moment.epoch() },
  })

  expect team_name(team) == label
}

test "a crew's label is where it is, and not at its base" {
  place = each(0..4)
  frame = drawn([place])
  (column, row) =
    Raster.new(valley(), frame.columns, frame.rows, 0, none).cell(valley().places[place])
  expect frame.text().lines()[row].char_list()[column - 1..=column] == ['M', '0']
}

test "the areas that a move would win and lose are marked" {
  expect patterns(drawn([0], Marks { focus: 3, coming_from: 0, won: [3], lost: [0, 1] })) == "xx/+"
}
