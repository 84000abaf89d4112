// How names, numbers and times are written on the screen.
import zone { Zone }

// Rounds down, so that it's 100% only if nobody is left out.
pub fn percent(part: Int, whole: Int) -> Text {
  require 0 <= part <= whole and whole > 0

  tenths = part.mul_div(1000, whole, :down) else panic("a share is at most 1,000 tenths")
  "{tenths / 10}.{tenths % 10}%"
}

// Rounds up, so that a drive just over the target never reads as the target.
pub fn minutes(time: Duration) -> Text {
  tenths = time.round_up(6s) / 6s
  if tenths % 10 == 0 { "{tenths / 10} min" } else { "{tenths / 10}.{tenths % 10} min" }
}

// The date is left out where the next or the last such time is plainly meant.
pub fn clock(local: Zone, time: Moment, now: Moment) -> Text {
  local.format(if (time - now).abs() < 18h { "%H:%M" } else { "%Y-%m-%d %H:%M" }, time)
}

// Crews' names in order, or just their number if there are three or more.
pub fn few_names(names: [Text]) -> List<Text> {
  if names.size > 2 { ["{names.size} crews"] } else { names.sorted() }
}

expect percent(99_999, 100_000) == "99.9%" and percent(7, 7) == "100.0%"
expect minutes(8m) == "8 min" and minutes(8m + 1ms) == "8.1 min" and minutes(0s) == "0 min"
expect clock(Zone.new_utc(), Moment.epoch() + 90m, Moment.epoch()) == "01:30"
expect clock(Zone.new_utc(), Moment.epoch() + 25h, Moment.epoch()) == "1970-01-02 01:00"
