// Small counties, status lines and desks for the tests to share.
import time
import ./county { County, Place, Road }
import ./county_files
import ./crews { Duty, CoverCrew }
import ./desk { Desk, Limits }
import ./feed { Mode }

pub type Spot = Int where 0 <= it < 6
pub type Minutes = Int where 0 <= it <= 12

// A generated county of six places, with one-way roads that may be missing, doubled or loops.
pub data Sketch { populations: [u8; 6], posts: [Bool; 6], roads: List<(Spot, Spot, Minutes)> }

pub fn road(from: Size, to: Size, minutes: Int) -> Road {
  Road { from, to, milliseconds: u32(minutes * 60_000) }
}

// Few drawn counties are joined up enough for a move without a ring road.
pub fn Sketch.with_ring(self, ring: [Minutes; 6]) -> Sketch {
  Sketch { ..self, roads: @roads + List.filled_by(6, from => (from, (from + 1) % 6, ring[from])) }
}

// A generated crew, with the minutes of its shift that remain at noon.
pub type Remaining = Int where 1 <= it <= 40
pub data Member { place: Spot, base: Spot, remaining: Remaining }

pub fn Sketch.county(self) -> County {
  places = List.filled_by(6, id => Place {
    name: "P{id}",
    population: @populations[id],
    is_post: @posts[id],
  })

  County.new(places, @roads.map(((from, to, minutes)) => road(from, to, minutes)))
}

// The slow model of a drive, by Floyd and Warshall's method. It has 1,000 minutes for no way there.
pub fn Sketch.minutes(self) -> List<List<Int>> {
  var best = List.filled_by(6, from => List.filled_by(6, to => if from == to { 0 } else { 1000 }))
  for (from, to, minutes) in @roads { best[from][to] = min(best[from][to], minutes) }
  for via in 0..6 {
    for from in 0..6 {
      for to in 0..6 {
        best[from][to] = min(best[from][to], best[from][via] + best[via][to])
      }
    }
  }

  best
}

// The slow model of the inhabited places that are covered.
pub fn Sketch.reached(self, spots: [Spot], target: Minutes) -> Set<Size> {
  minutes = @minutes()
  var reached = Set<Size>()
  for spot in spots {
    for area in 0..6 {
      if minutes[spot][area] <= target and @populations[area] > 0 { reached.add(area) }
    }
  }

  reached
}

// The slow model of the covered total.
pub fn Sketch.covered(self, spots: [Spot], target: Minutes) -> Int {
  @reached(spots, target).keys().sum(area => Int(@populations[area]))
}

// Where the crews are whose shifts end more than `elapsed` after noon.
pub fn still_on(team: [Member], elapsed: Duration) -> List<Spot> {
  team.filter(member => 1m * member.remaining > elapsed).map(member => member.place)
}

// A generated shift, which starts `start` minutes after noon.
pub type Brief = Int where 1 <= it <= 20
pub data Relief { base: Spot, start: Brief, length: Remaining }

// The same as `still_on`, with the bases of the shifts that have started and not ended.
pub fn on_shift(team: [Member], relief: [Relief], elapsed: Duration) -> List<Spot> {
  still_on(team, elapsed)
    + relief
      .filter(shift => 1m * shift.start <= elapsed < 1m * (shift.start + shift.length))
      .map(shift => shift.base)
}

// Ash, Birch, Cedar and Dale lie along one road, 5, 5 and 10 minutes apart.
pub fn valley() -> County {
  places: List<Place> = [
    Place { name: "Ash", x: 0.0, population: 1000 },
    Place { name: "Birch", x: 5.0, population: 200 },
    Place { name: "Cedar", x: 10.0, population: 30 },
    Place { name: "Dale", x: 20.0, population: 4000 },
  ]
  County.new(places, both_ways([road(0, 1, 5), road(1, 2, 5), road(2, 3, 10)]))
}

// Ash, Birch and Cedar are 10 minutes apart, so a crew only covers the one that it's in.
pub fn three_towns() -> County {
  places: List<Place> = [
    Place { name: "Ash", x: 0.0, population: 10_000 },
    Place { name: "Birch", x: 10.0, population: 500 },
    Place { name: "Cedar", x: 20.0, population: 3000 },
  ]
  County.new(places, both_ways([road(0, 1, 10), road(1, 2, 10)]))
}

pub const demo_places: [u8] = embed "../demo/places.csv"
pub const demo_roads: [u8] = embed "../demo/roads.csv"

pub fn demo() -> County {
  county_files.read_roads(
    demo_roads.utf8_lossy(),
    county_files.read_places(demo_places.utf8_lossy()),
  ) catch _ {
    panic("the demo county is valid")
  }
}

fn both_ways(roads: [Road]) -> List<Road> {
  roads.flat_map(there => [there, Road { ..there, from: there.to, to: there.from }])
}

// A time on 8 January 2027, such as "12:00", as the status file writes it.
pub fn stamp(clock: Str) -> Text { "2027-01-08T{clock}:00Z" }

pub fn moment(clock: Str) -> Moment { time.parse(stamp(clock)) else panic("that's a time") }

// The time `n` minutes after noon.
pub fn minute(n: Int) -> Moment { moment("12:00") + 1m * n }

// A line that says a crew is free at its base.
pub fn free_line(clock: Str, crew: Str, place: Str, shift_end: Str = "20:00") -> Text {
  free_line_at(moment(clock), crew, place, shift_end)
}

// The same, for a time that needn't be a whole minute.
pub fn free_line_at(at: Moment, crew: Str, place: Str, shift_end: Str = "20:00") -> Text {
  "{time.format(at).replace(".000Z", "Z")},{crew},free,{place},{place},{stamp(shift_end)}\n"
}

// A line with any other status, or with a word that's no status at all.
pub fn status_line(clock: Str, crew: Str, word: Str) -> Text { "{stamp(clock)},{crew},{word}\n" }

pub fn busy_line(clock: Str, crew: Str) -> Text { status_line(clock, crew, "busy") }

pub fn two_free() -> Text {
  free_line("12:00", "M1", "Ash") + free_line("12:00", "M2", "Dale")
}

// In the valley, M1 is free and M2 is on a call.
pub fn one_out() -> Text { free_line("11:55", "M1", "Ash") + busy_line("11:50", "M2") }

// M1 and the next crews are free at these places at noon.
pub fn lineup(places: [Str]) -> Text {
  var lines = ""
  for index, place in places { lines.add(free_line("12:00", "M{index + 1}", place)) }
  lines
}

// In the demo county, M2 goes off at 12:10 and M3 at 12:30.
pub fn two_going_off() -> Text {
  lineup(["Ring Road"])
    + free_line("12:00", "M2", "Eastwick", "12:10")
    + free_line("12:00", "M3", "Eastwick", "12:30")
}

pub const rota_header = "crew,base,start,end\n"

pub fn shift_row(crew: Str, base: Str, start: Str, end: Str) -> Text {
  "{crew},{base},{stamp(start)},{stamp(end)}\n"
}

// A free crew whose shift ends `minutes` after noon.
pub fn crew(name: Str, place: Size, base: Size, minutes: Int) -> CoverCrew {
  CoverCrew { name, duty: Duty { place, base, shift_end: minute(minutes) } }
}

// A crew that's expected at its base from `start` until `end` minutes after noon.
pub fn expected_crew(name: Str, base: Size, start: Int, end: Int) -> CoverCrew {
  CoverCrew { ..crew(name, base, base, end), expected_from: minute(start) }
}

// A desk with the default options, which has read these status lines.
pub fn desk_with(
  lines: Str,
  take land: County = valley(),
  mode: Mode = :live,
  clock: Str = "12:00",
) -> Desk {
  var made = Desk.new(land, Limits { target: 8m, silent_after: 30m }, mode, moment(clock))
  made.follow(lines, moment(clock))
  made
}

pub fn demo_desk(lines: Str, mode: Mode = :live, clock: Str = "12:00") -> Desk {
  desk_with(lines, demo(), mode, clock)
}

// The same, with these rows in its rota.
pub fn rota_desk(lines: Str, rows: Str, mode: Mode = :live, clock: Str = "12:00") -> Desk {
  var made = demo_desk(lines, mode, clock)
  made.follow_rota(rota_header + rows)
  made.tick(made.now)
  made
}
