import ./samples { minute }

// Our clock says noon, and the good lines above are from 11:50.
test "a bad line has its own time if that's believed, and else the latest that's known of it" {
  (added, found) = (Arrival.added(minute(0)), Arrival.found(minute(0)))
  (arrival, time, is_next_to_time, expected) = each<(Arrival, Moment?, Bool, Date)>(
    (added, minute(-30), true, :own(minute(-30))),
    (added, minute(1), true, :own(minute(1))),
    (added, minute(15), true, :no_earlier_than(minute(15))),
    (added, minute(16), true, :no_earlier_than(minute(0))),
    (added, minute(1), false, :no_earlier_than(minute(1))),
    (added, minute(-5), false, :no_earlier_than(minute(0))),
    (added, none, false, :no_earlier_than(minute(0))),
    (found, minute(15), false, :no_earlier_than(minute(15))),
    (found, minute(16), true, :no_earlier_than(minute(-10))),
    (:replayed, minute(600), true, :own(minute(600))),
    (:replayed, minute(5), false, :no_earlier_than(minute(-10))),
  )
  expect arrival.date(Mention { name: "M1", after: time, is_next_to_time }, minute(-10)) == expected
}

test "only a line with no time of its own is newer than its crew's last" {
  expect Date.own(minute(0)).free_from(minute(5)) == minute(0)
  expect Date.no_earlier_than(minute(0)).free_from(minute(5)) == minute(5) + 1ms
  expect Date.no_earlier_than(minute(6)).free_from(each<Moment?>(minute(5), none)) == minute(6)
}
