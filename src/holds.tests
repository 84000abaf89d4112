// Compares a desk with a slow model of the rules for holds, and with a desk that holds nobody, as
// the clock runs. Times here are whole minutes after noon.
import ./advice { Advice }
import ./desk { Desk, Limits }
import ./samples { Brief, Minutes, Remaining, Sketch, Spot, minute, rota_header }

type Few = Int where 0 <= it < 3
type Step = toggles(Few) | frees(Few, Spot, Remaining) | calls(Few) | waits(Brief) | later | earlier

test "just the held crews are left out of the moves, and nothing else changes" (
  drawn: Sketch,
  ring: [Minutes; 6],
  team: [(Spot, Remaining); 3],
  target: Minutes,
  steps: [Step; 14],
) {
  (land, limits) =
    (drawn.with_ring(ring).county(), Limits { target: 1m * target, silent_after: 30m })
  var lines = "", rows = "", now = 0, ends = [0; 3]
  for crew, (place, remaining) in team {
    lines.add("{minute(0)},M{crew},free,P{place},P{place},{minute(remaining)}\n")
    rows.add("M{crew},P{place},{minute(remaining)},{minute(480)}\n")
  }

  var plain = Desk.new(land, limits, :live, minute(0))
  if each(false, true) { plain.follow_rota(rota_header + rows) }
  plain.follow(lines, minute(0))
  var desk = copy plain
  for step in steps {
    match step {
      :toggles(crew) => {
        is_free = plain.present.crews().any(free => free.name == "M{crew}")
        ends[crew] = if is_free and ends[crew] <= now { now + 20 } else { now }
        desk.toggle_hold("M{crew}")
      }
      :frees(crew, place, remaining) => {
        lines.add("{minute(now)},M{crew},free,P{place},P{place},{minute(now + remaining)}\n")
      }
      :calls(crew) => lines.add("{minute(now)},M{crew},busy\n")
      :waits(minutes) => now += minutes
      :later => {
        plain.show_later()
        desk.show_later()
      }
      :earlier => {
        plain.show_earlier()
        desk.show_earlier()
      }
    }

    // A key has to take effect with no tick.
    if step is :frees(_, _, _) | :calls(_) | :waits(_) {
      plain.follow(lines, minute(now))
      desk.follow(lines, minute(now))
    }

    expect desk.present.covered == plain.present.covered
    expect desk.shown.covered == plain.shown.covered and desk.shown.depths == plain.shown.depths
    expect desk.shown.gaps == plain.shown.gaps and desk.advice.extra == plain.advice.extra
    expect desk.shift_changes == plain.shift_changes

    at = plain.when().at
    names = [0, 1, 2].filter(crew => at < minute(ends[crew])).map(crew => "M{crew}")
    expect desk.holds.names(at) == names
    expect not desk.advice.suggestions.any(advised => names.has(advised.crew.name))

    // planner.tests has the slow model of a plan with crews held.
    held = List
      .filled_by(plain.shown.team.size, unit => Size(unit))
      .filter(unit => names.has(plain.shown.team[unit].crew.name))
    posts = land.posts(limits.target)
    fresh = Advice.new(land, posts, plain.shown, held, plain.findings.expected, at, limits.target)
    expect desk.advice.suggestions == fresh.suggestions
  }
}
