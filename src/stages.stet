// Divides the time after the crews set off into stages, in each of which the same crews are on
// shift.
import ./crews { CoverCrew }
import ./moves { Setting }
import ./reach

// A time, as the number of shifts' starts and ends that have come by then. Nothing else about an
// arrival affects a move's gain.
pub type Stage = Size

spec fn changes_in(setting: Setting) -> [Moment] {
  setting.team.map(unit => unit.crew.duty.shift_end)
    + setting.relief.map(other => other.crew.duty.shift_end)
    + setting.relief.filter_map(other => other.crew.expected_from)
}

pub spec fn count(setting: Setting) -> Int { changes_in(setting).size + 1 }

pub spec fn stage_of(setting: Setting, at: Moment) -> Int {
  claim 0 <= result < count(setting)

  changes_in(setting).count(change => change <= at)
}

// Comparing stages says whether a change has come, just as comparing times does.
pub proof fn keep_order(setting: Setting, change: Moment, at: Moment) {
  claim if changes_in(setting).has(change) {
    (change <= at) == (stage_of(setting, change) <= stage_of(setting, at))
  }
}

spec fn is_on_in(setting: Setting, crew: CoverCrew, stage: Int) -> Bool {
  stage < stage_of(setting, crew.duty.shift_end)
    and if crew.expected_from is some(start) { stage_of(setting, start) <= stage }
}

// An area's residents, unless a relief crew covers it at `stage`.
pub spec fn exposed(setting: Setting, area: Int, stage: Int) -> Int {
  claim result >= 0

  if not (0 <= area < setting.places.size) { return 0 }
  if setting.relief.any(other => is_on_in(setting, other.crew, stage) and other.areas.has(area)) {
    0
  } else {
    Int(setting.places[area].population)
  }
}

pub proof fn tell_relief(setting: Setting, area: Size, at: Moment) {
  require area < setting.places.size
  claim exposed(setting, area, stage_of(setting, at))
    == if moves.is_relieved(setting, at, area) { 0 } else { Int(setting.places[area].population) }

  // A relief crew's start and end are both among the changes.
  prove every other in setting.relief {
    is_on_in(setting, other.crew, stage_of(setting, at)) == crews.is_on_shift(other.crew, at)
  } by {
    keep_order(setting, other.crew.duty.shift_end, at)
    if other.crew.expected_from is some(start) { keep_order(setting, start, at) }
  }
}

data Step { from: Stage, residents: Int }

// How many of an area's `residents` depend on the team, with a step down when relief comes and a
// step up when it goes. Most areas have no steps.
pub type Exposure { residents: Int, steps: List<Step> = [] }

pub spec fn Exposure.level(self, stage: Int) -> Int {
  @residents + @steps.sum(step => if step.from <= stage { step.residents } else { 0 })
}

spec fn Exposure.is_true_before(self, end: Int, setting: Setting, area: Int) -> Bool {
  every stage in 0..end { @level(stage) == exposed(setting, area, stage) }
}

pub fn Exposure.at(self, stage: Stage) -> Int {
  claim result == @level(stage)

  @residents + @steps.sum(step => if step.from <= stage { step.residents } else { 0 })
}

fn Exposure.set(edit self, stage: Stage, residents: Int) {
  claim @level(stage) == residents
  claim every earlier in 0..stage { @level(earlier) == (old self).level(earlier) }

  rise = residents - @at(stage)
  if rise != 0 { @steps.push(Step { from: stage, residents: rise }) }
}

pub spec fn total_by(by_stage: [Int], stage: Int) -> Int {
  if 0 <= stage < by_stage.size { by_stage[..stage + 1].sum() } else { 0 }
}

// Counts these residents from the `first` stage on. `by_stage` has what's added at each stage.
pub fn Exposure.add_from(self, edit by_stage: [Int], first: Stage) {
  claim every stage in 0..by_stage.size {
    total_by(by_stage, stage)
      == total_by(old by_stage, stage) + if first <= stage { @level(stage) } else { 0 }
  }

  by_stage[first] += @residents
  for step in @steps { by_stage[max(first, step.from)] += step.residents }
}

// `exposure` has one for each place.
pub type Stages { changes: List<Moment>, pub readonly exposure: List<Exposure> }
  claim @changes.is_sorted()

pub spec fn Stages.are_of(self, setting: Setting) -> Bool {
  @last() + 1 == count(setting)
    and (every at: Moment {
      @changes.count(change => change <= at) == stage_of(setting, at)
    })
    and @exposure.size == setting.places.size
    and every area in 0..@exposure.size {
      @exposure[area].is_true_before(count(setting), setting, area)
    }
}

pub fn Stages.new(setting: Setting) -> Stages {
  claim result.are_of(setting)

  changes = sorted_changes(setting)
  var exposure = setting.places.map(place => Exposure { residents: place.population })
  for stage in 0..changes.size + 1 {
    invariant exposure.size == setting.places.size
      and every area in 0..exposure.size { exposure[area].is_true_before(stage, setting, area) }

    relieved = reach.cover(setting.relief, setting.places.size, crew => is_on(changes, crew, stage))

    for area, place in setting.places {
      invariant every done in 0..area { exposure[done].is_true_before(stage + 1, setting, done) }

      exposure[area].set(stage, if relieved[area] { 0 } else { Int(place.population) })
    }
  }

  Stages { changes, exposure }
}

fn sorted_changes(setting: Setting) -> List<Moment> {
  claim result.is_sorted() and result.size + 1 == count(setting)
  claim every at: Moment {
    result.count(change => change <= at) == stage_of(setting, at)
  }

  ends = setting.team.map(unit => unit.crew.duty.shift_end)
    + setting.relief.map(other => other.crew.duty.shift_end)
  (ends + setting.relief.filter_map(other => other.crew.expected_from)).sorted()
}

fn stage_at(sorted: [Moment], at: Moment) -> Stage {
  claim if sorted.is_sorted() { result == sorted.count(change => change <= at) }

  sorted.partition_point(change => change <= at)
}

fn is_on(changes: [Moment], crew: CoverCrew, stage: Stage) -> Bool {
  if crew.expected_from is some(start) and stage < stage_at(changes, start) { return false }
  stage < stage_at(changes, crew.duty.shift_end)
}

pub fn Stages.at(self, time: Moment) -> Stage { stage_at(@changes, time) }

pub fn Stages.last(self) -> Stage { @changes.size }
