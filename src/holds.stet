// The crews that the coordinator has asked not to be moved for a while.
import ./county { name_key }
import ./units { Unit }

const hold_time = 20m

data Hold { crew: Text, until: Moment }

// By the key of the crew's name, so that a hold outlasts whatever the crew reports.
pub type Holds { by_crew: Map<Text, Hold> = Map() }

pub fn Holds.new() -> Holds { Holds {} }

// When the crew's hold ends, if it's held at `at`.
pub fn Holds.until(self, crew: Str, at: Moment) -> Moment? {
  found = try @by_crew.get(name_key(crew))
  if at < found.until { found.until } else { none }
}

pub fn Holds.has(self, crew: Str, at: Moment) -> Bool { @until(crew, at) is not none }

pub fn Holds.add(edit self, crew: Str, now: Moment) {
  @by_crew[name_key(crew)] = Hold { crew, until: now + hold_time }
}

pub fn Holds.release(edit self, crew: Str) { _ = @by_crew.swap_remove(name_key(crew)) }

// Otherwise they'd come back if the clock were set back.
pub fn Holds.forget_ended(edit self, now: Moment) { @by_crew.retain((_, hold) => now < hold.until) }

// The positions of those in the `team` that are held at `at`.
pub fn Holds.among(self, team: [Unit], at: Moment) -> List<Size> {
  var held = List<Size>()
  for position, unit in team {
    if @has(unit.crew.name, at) { held.push(position) }
  }

  held
}

// The crews that are held at `at`, in order.
pub fn Holds.names(self, at: Moment) -> List<Text> {
  @by_crew.values().filter(hold => at < hold.until).map(hold => hold.crew).sorted()
}
