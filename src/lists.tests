// What the lists say of each move, gap and crew.
import ./county { County, Place }
import ./samples { desk_with, free_line, moment, one_out, road, stamp }
import ./screens { listed, screen_after }

test "a gap is listed with its nearest crew" {
  text = screen_after(desk_with(one_out()), "g")
  expect text.contains("Dale 4,000") and text.contains("M1 is 20 min away")
  two_out = desk_with(one_out() + free_line("12:00", "M3", "Birch"))
  expect screen_after(two_out, "g").contains("M3 is 15 min away")
  expect screen_after(desk_with(""), "g").contains("no free crew can get there")
}

test "the crews are listed with why they don't count" {
  text = screen_after(desk_with(one_out() + free_line("11:00", "M3", "Dale")), "c")
  expect text.contains("M1 free") and text.contains("until 20:00 at Ash")
  expect text.contains("M2 busy")
    and text.contains("M3 silent")
    and text.contains("last heard 11:00")
}

test "a crew that isn't free is listed as what it is, and adds no cover" {
  (word, label) = each(("resting", "resting"), ("off", "off duty"), ("bussy", "unclear"))
  text = screen_after(desk_with(one_out() + "{stamp("12:00")},M1,{word}\n"), "c")
  expect text.contains("M1 {label}") and text.contains(" 0 of 5,230, 0 of 2 crews free")
}

test "a move says what it gains, who loses, and when the crew has to leave" {
  text = screen_after(desk_with(one_out()))
  expect text.contains("1. M1 to Dale +2,800") and text.contains("20 min from Ash")
  expect text.contains("there 12:20, leave by 19:40") and text.contains("but 1,200 lose cover")
  expect screen_after(desk_with("")).contains("No move would cover")
}

test "a crew on a 24-hour shift is told when to leave" {
  desk = desk_with("{stamp("12:00")},M1,free,Ash,Ash,2027-01-09T08:00Z\n")
  expect listed(desk, :moves).contains("there 12:20, leave by 2027-01-09 07:40")
}

fn two_places(from: Str, to: Str) -> County {
  places: List<Place> = [
    Place { name: from, population: 100 },
    Place { name: to, x: 9.0, population: 15_000 },
  ]
  County.new(places, [road(0, 1, 12), road(1, 0, 12)])
}

test "a move says where to go, though the names are long" {
  land = two_places("Northgate Station 1", "Northgate Station 2")
  desk = desk_with(free_line("12:00", "Ambulance 112", "Northgate Station 1"), land)
  expect listed(desk, :moves).contains("Northgate Station 2")
}

type Length = Int where 1 <= it <= 50

test "nothing in the lists is cut short" (crew: Length, place: Length, hours: Length, tab: Tab) {
  (from, to) = ("A".repeat(place), "B".repeat(place))
  line = "{stamp("12:00")},{"M".repeat(crew)},free,{from},{from},{moment("12:00") + 1h * hours}\n"
  text = listed(
    desk_with(line + "?\n".repeat(if tab is :problems { 1 } else { 100 }), two_places(from, to)),
    tab,
  )
  expect not text.contains("…")
}
