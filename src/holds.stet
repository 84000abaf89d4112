// The crews that the coordinator has asked not to be moved for a while.
import ./county { name_key }
import ./units { Unit }

const hold_time = 20m

data Hold { crew: Text, until: Moment }

// By the key of the crew's name, so that a hold outlasts whatever the crew reports.
pub type Holds { by_crew: Map<Text, Hold> = Map() }

pub fn Holds.new() -> Holds { Holds {} }

pub spec fn Holds.end_of(self, crew: Str) -> Moment? { @by_crew.get(name_key(crew))?.until }

pub spec fn Holds.is_held(self, crew: Str, at: Moment) -> Bool {
  @end_of(crew) is some(end) and at < end
}

// Whether these are just those of the `earlier` holds that haven't ended by `now`.
pub spec fn Holds.remain_of(self, earlier: Holds, now: Moment) -> Bool {
  every crew: Text {
    @end_of(crew) == if earlier.is_held(crew, now) { earlier.end_of(crew) } else { none }
  }
}

pub spec fn Holds.differ_only_in(self, earlier: Holds, crew: Str) -> Bool {
  every other: Text {
    name_key(other) == name_key(crew) or @end_of(other) == earlier.end_of(other)
  }
}

// When the crew's hold ends, if it's held at `at`.
pub fn Holds.until(self, crew: Str, at: Moment) -> Moment? {
  claim result == if @is_held(crew, at) { @end_of(crew) } else { none }

  found = try @by_crew.get(name_key(crew))
  if at < found.until { found.until } else { none }
}

pub fn Holds.has(self, crew: Str, at: Moment) -> Bool { @until(crew, at) is not none }

pub fn Holds.add(edit self, crew: Str, now: Moment) {
  claim @end_of(crew) == now + 20m and @differ_only_in(old self, crew)

  @by_crew[name_key(crew)] = Hold { crew, until: now + hold_time }
}

pub fn Holds.release(edit self, crew: Str) {
  claim @end_of(crew) is none and @differ_only_in(old self, crew)

  _ = @by_crew.swap_remove(name_key(crew))
}

// Otherwise they'd come back if the clock were set back.
pub fn Holds.forget_ended(edit self, now: Moment) {
  claim @remain_of(old self, now)

  @by_crew.retain((_, hold) => now < hold.until)
}

// Whether `held` has the positions of just those in the `team` that are held at `at`.
pub spec fn Holds.are_at(self, held: [Size], team: [Unit], at: Moment) -> Bool {
  every position in 0..team.size { held.has(position) == @is_held(team[position].crew.name, at) }
}

pub fn Holds.among(self, team: [Unit], at: Moment) -> List<Size> {
  claim @are_at(result, team, at)

  var held = List<Size>()
  for position, unit in team {
    if @has(unit.crew.name, at) { held.push(position) }
  }

  held
}

// The crews that are held at `at`, in order.
pub fn Holds.names(self, at: Moment) -> List<Text> {
  @by_crew.values().filter(hold => at < hold.until).map(hold => hold.crew).sorted()
}
