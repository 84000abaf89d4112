import ./samples { Member, Minutes, Remaining, Sketch, crew, moment, still_on }

test "the total agrees with the slow model" (
  sketch: Sketch,
  members: List<Member>,
  target: Minutes,
  elapsed: Remaining,
) {
  land = sketch.county()
  team = members.map(member => crew("M", member.place, member.base, member.remaining))
  (reaches, at) = (find(land, team, 1m * target), moment("12:00") + 1m * elapsed)
  expect covered_at(land, reaches, proof_only(team), at, proof_only(1m * target))
    == sketch.covered(still_on(members, 1m * elapsed), target)
}
