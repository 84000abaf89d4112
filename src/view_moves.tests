// How the listed moves allow for shift ends and one-way roads.
import ./county { County, Place }
import ./desk { Desk }
import ./samples { desk_with, free_line, moment, road, stamp, three_towns }
import ./screens { has_only_move, right, screen_after }

// M1 is on until 20:00, and M2 until `m2_ends`.
fn shift_change(m1_at: Str, m2_at: Str, m2_ends: Str) -> Desk {
  lines = free_line("12:00", "M1", m1_at) + free_line("12:00", "M2", m2_at, m2_ends)
  desk_with(lines, three_towns())
}

test "a crew isn't sent away from one that will have gone when it arrives" {
  expect screen_after(shift_change("Ash", "Ash", "12:02")).contains("No move would cover")
}

test "a shift that ends exactly on arrival is over" {
  text = screen_after(shift_change("Ash", "Ash", "12:20"))
  expect has_only_move(text, "M1 to Birch +500") and text.contains("there 12:10, leave by 19:50")
}

test "a move goes once the clock puts its arrival at the end of a shift that it needs" {
  var desk = shift_change("Ash", "Ash", "12:21")
  expect has_only_move(screen_after(desk), "M1 to Cedar +3,000")
  desk.tick(moment("12:01") - 1ms)
  expect has_only_move(screen_after(desk), "M1 to Cedar +3,000")
  desk.tick(moment("12:01"))
  expect not screen_after(desk).contains("M1 to Cedar")
  desk.tick(moment("12:02"))
  expect has_only_move(screen_after(desk), "M1 to Birch +500")
}

test "a move takes over from a crew that will have gone, and the map marks it so" {
  desk = shift_change("Birch", each("Ash", "Birch"), "12:05")
  text = screen_after(desk)
  expect has_only_move(text, "M1 to Ash +9,500") and text.contains("but 500 lose cover")

  // Ash is west of Birch, and Cedar is still a gap.
  expect text.contains("+x") and text.contains("x/") and text.contains("+ won x lost")
}

test "a forecast's moves allow for the shifts that end after it" {
  lines = free_line("12:00", "M1", "Ash")
    + free_line("12:00", "M2", "Ash", "13:05")
    + free_line("12:00", "M3", "Birch", "13:00")
  text = screen_after(desk_with(lines, three_towns()), right)
  expect text.starts_with("FORECAST for 13:00") and text.contains("No move would cover")
}

// The roads only run from Ash to Birch in 10 minutes, on to Cedar in 20, and back to Ash in 35.
fn one_way_ring() -> County {
  places: List<Place> = [
    Place { name: "Ash", x: 0.0, population: 1000 },
    Place { name: "Birch", x: 10.0, population: 200 },
    Place { name: "Cedar", x: 20.0, population: 3000 },
  ]
  County.new(places, [road(0, 1, 10), road(1, 2, 20), road(2, 0, 35)])
}

// M1 is at Ash and belongs at Birch. M2 covers Cedar until 12:10.
fn away_from_base(m1_ends: Str) -> Desk {
  m1 = "{stamp("12:00")},M1,free,Ash,Birch,{stamp(m1_ends)}\n"
  desk_with(m1 + free_line("12:00", "M2", "Cedar", "12:10"), one_way_ring())
}

test "on one-way roads, a move's times are for the way there and the way on to base" {
  text = screen_after(away_from_base("13:16"))
  expect has_only_move(text, "M1 to Cedar +2,000") and text.contains("30 min from Ash")
  expect text.contains("there 12:30, leave by 12:31")

  // From its base to Cedar is only 20 minutes, but the way back is 45.
  expect screen_after(away_from_base("13:15")).contains("No move would cover")
  expect screen_after(away_from_base("20:00"), right).contains("there 12:40, leave by 19:15")
}
