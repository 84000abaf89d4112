import ./samples { Sketch, road }

test "drives in both directions agree with the slow model" (sketch: Sketch) {
  land = sketch.county()
  minutes = sketch.minutes()
  for from in 0..6 {
    for to in 0..6 {
      expected: Duration? = if minutes[from][to] < 1000 { 1m * minutes[from][to] } else { none }
      expect land.drives_from(from).time(to) == expected
      expect land.drives_to(to).time(from) == expected
    }
  }
}

test "a ring of 0-minute roads is only reached by a road into it" {
  places = List.filled(4, Place { name: "", population: 1 })
  land = County.new(places, [road(1, 2, 0), road(2, 1, 0), road(3, 1, 8)])
  expect land.drives_from(0).time(1) is none and land.drives_from(3).time(2) == 8m
  expect land.posts(8m).map(post => post.areas.sorted()) == [[0], [1, 2], [1, 2], [1, 2, 3]]
  expect land.posts(8m - 1us)[3].areas == [3]
}

test "a place is found whatever its case" {
  places = [Place { name: "Ash", population: 1 }, Place { name: "Élan Park", population: 2 }]
  land = County.new(copy places[..], [road(0, 1, 5)])
  expect land.find("élan park") == 1 and land.find("Elm") is none
  expect land.population() == 3
}

test "a character changes a name's key if it can be seen, and not if it can't" {
  name = "Medic 1"
  cut = each(0, 3, name.size)
  for code in 0..0x1_0000 {
    added = Char.of(u32(code)) else continue
    if unicode.trim("{added}").is_empty() { continue }
    is_same = name_key("{name[..cut]}{added}{name[cut..]}") == name_key(name)
    expect is_same == unicode.is_default_ignorable(added)
  }
}
