const two_places = "name,x,y,population\nAsh,0,0,100\nBirch,1.5,-2,0\n"

fn with_roads(rows: Str) -> County {
  read_roads("from,to,minutes,one_way\n{rows}", read_places(two_places))
}

test "places are read by the names of their columns" {
  places = read_places("population,name,note,y,x\r\n 7 ,\"Ash, North\",old,2,1\r\n")
  expect places == [Place { name: "Ash, North", x: 1.0, y: 2.0, population: 7 }]
}

test "every place is a post unless the file says which are" {
  expect read_places(two_places).all(place => place.is_post)
  marked = read_places("name,x,y,population,standby\nA,0,0,1,Yes\nB,0,0,1,\nC,0,0,1,no\n")
  expect marked.map(place => place.is_post) == [true, false, false]
  expect not read_places("name,x,y,population,standby\nA,0,0,1,no\n")[0].is_post
}

test "only the places that are marked are posts, whatever the case of the header" {
  places = read_places("name,x,y,population,Standby\nA,0,0,1,yes\nB,0,0,1,no\n")
  expect places.map(place => place.is_post) == [true, false]
}

test "a wrong place is refused with its line" {
  row = each(
    "ash,0,0,1",
    ",0,0,1",
    "C,0,0,-1",
    "C,0,0,1.5",
    "C,nan,0,1",
    "C,0,1e300,1",
    "C,0,0",
    "\"C",
  )
  expect read_places("{two_places}{row}\n") fails BadRow { line: 4, .. }
}

test "a county needs residents" {
  expect read_places(each("", "name,x,y,population\n", "name,x,y,population\nA,0,0,0\n")) fails _
}

test "a road runs both ways unless it's one way" {
  expect with_roads("Ash,birch,2.5,\n").drives_from(1).time(0) == 150s
  one_way = with_roads("Ash,Birch,0.1,yes\n")
  expect one_way.drives_from(0).time(1) == 6s and one_way.drives_from(1).time(0) is none
}

test "a one-way road stays one way, however its column's name is written" {
  column = each("One_Way", "oneway", "one-way", "One way")
  land = read_roads("from,to,minutes,{column}\nAsh,Birch,1,yes\n", read_places(two_places))
  expect land.drives_from(0).time(1) == 1m and land.drives_from(1).time(0) is none
}

test "a roads file with no header is refused" {
  expect read_roads(each("", "Ash,Birch,1\n", "from,to\n"), read_places(two_places)) fails BadRow {
    line: 1,
    ..,
  }
}

test "a road's time is exact, though its minutes aren't as a float" (hundredths: u16) {
  minutes = "{hundredths / 100}.{Int(hundredths % 100).zero_pad(2)}"
  expect with_roads("Ash,Birch,{minutes},\n").drives_from(0).time(1) == 600ms * Int(hundredths)
}

test "a wrong road is refused with its line" {
  row = each("Ash,Elm,1,", "Ash,Birch,-1,", "Ash,Birch,1e9,", "Ash,Birch,,", "Ash,Birch,1,maybe")
  expect with_roads("Ash,Birch,1,\n{row}\n") fails BadRow { line: 3, .. }
}

type Few = Int where 0 <= it < 3
data Row { from: Few, to: Few, minutes: Few, is_one_way: Bool }

fn Row.clashes_with(self, other: Row) -> Bool {
  @from != @to
    and (@from, @to) == (other.to, other.from)
    and @minutes != other.minutes
    and not (@is_one_way and other.is_one_way)
}

test "roads are refused at the first row that clashes with one above it, and else keep their times" (
  rows: List<Row>,
) {
  places = read_places("name,x,y,population\nP0,0,0,1\nP1,0,0,1\nP2,0,0,1\n")
  var text = "from,to,minutes,one_way\n"
  for number, row in rows {
    text.add("P{row.from},p{row.to},{row.minutes},{if row.is_one_way { "yes" } else { "" }}\n")
    if rows[..number].any(above => row.clashes_with(above)) {
      expect read_roads(text + "P0,P1,7,\nP1,P0,8,\n", places) fails BadRow { line, reason }
        and line == number + 2
        and reason.starts_with("P{row.from} and P{row.to} ")
      return
    }
  }

  // No road is quicker than every row that was listed in its direction.
  for road in read_roads(text, places).roads {
    listed = rows.filter(row => row.from == road.from and row.to == road.to)
    if listed.map(row => row.minutes).min() is some(least) {
      expect road.milliseconds >= least * 60_000
    }
  }
}

test "minutes are the same however they're written" {
  expect with_roads(
    each("Ash,Birch,2,\nBirch,Ash,2.00,\n", "Ash,Birch,0,\nBirch,Ash,-0,\n")
  ).roads.size == 4
}

test "whatever its column is called, a yes or a no is either heeded or refused" (column: Text) {
  name = each("\"{column.replace("\"", "\"\"")}\"", "One way", "stand-by")
  roads = "from,to,minutes,{name}\nAsh,Birch,1,\nAsh,Birch,2,Yes\n"
  marks = each(("yes", ""), ("", "no"))
  places = "name,x,y,population,{name}\nA,0,0,1,{marks.0}\nB,0,0,1,{marks.1}\n"
  posts = read_places(places).map(place => place.is_post) catch _ { List<Bool>() }
  expect posts.is_empty() or posts == [marks.0 == "yes", false]
  directions = read_roads(roads, read_places(two_places)).roads.size catch _ { return }
  expect directions == 3
}

test "other columns may say yes or no, once the optional one is there" {
  land = read_roads("from,to,minutes,toll,one_way\nAsh,Birch,1,yes,\n", read_places(two_places))
  expect land.drives_from(1).time(0) == 1m
}

test "no text makes the readers panic" (text: Text) {
  _ = read_places("name,x,y,population\n{text}") catch _ {}
  _ = with_roads(text) catch _ {}
}
