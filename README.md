# Gaps in Ambulance Cover
A full-screen terminal map of the neighborhoods that no free ambulance crew could reach in time. It
follows a file of crew statuses, forecasts the cover after each shift change, suggests standby moves,
and stars the post where one extra crew would help most. It only reads files.

Build it with `stet build`, and then replay an evening in the demo county:

    tmp/main demo/places.csv demo/roads.csv demo/status.csv --replay 2027-01-08T17:40Z

Add `--rota demo/rota.csv`, and the forecasts count on relief crews too. One of them, M10, is due at
18:00 and never reports.

Or follow a live file, and add lines to it from another terminal:

    echo "$(date -Iseconds),M1,free,Old Town,Harbor,$(date -Iseconds -d '+4 hours')" > tmp/live.csv
    tmp/main demo/places.csv demo/roads.csv tmp/live.csv --target 10m --silent-after 15m

    echo "$(date -Iseconds),M1,busy" >> tmp/live.csv

`--target` is the longest drive that counts as cover (8m by default). `--silent-after` is how long a
free crew counts without a new line (30m), so a crew that stays free has to keep reporting.

| Key | What it does |
|-|-|
| Right, Left, Esc | Shows the next shift change, the one before, or the present |
| m, g, c, p | Lists the moves, the gaps, the crews, or the problems with the status file and the rota |
| Up, Down | Picks an item, which the map points out. A move's gains are marked `+`, and its losses `x` |
| h | Holds the picked move's crew for 20 minutes. On Crews, holds a free crew or releases a held one |
| +, - | Zooms in on that item, or out |
| n | Skips five minutes of a replay |
| q | Quits |

A move is judged at its arrival, without the crews whose shifts have ended by then, so it may take
over from a crew that's about to go off. **Shifts that end after the arrival don't affect its gain,**
even a minute after, so look at the forecasts for what follows.

A move's number assumes that those above it are made. **One that's marked `only after the moves above`
may gain nothing, or lose cover, if you skip some of them.** Any other gains whichever of them are
made, though the amount may differ. The warning takes the worst case for each place separately, so it
may warn of a move that would have been safe.

A move that doesn't fit in the list is left out until you scroll to it. If the window is too small for it
even then, it ends with `cut short`, and may have a warning that you can't see.

## Holding a crew
A crew that's restocking or refuelling can take a call, but can't be sent to standby. Pick its move, or
pick it on Crews, and press `h`. It keeps its status and its cover, and is offered no move for 20 minutes
by the program's clock, whatever it reports. **The other moves are planned again without it,** so another
crew may be offered its post. Moves says `Held: M1`, and Crews says `held until 12:20`, as do forecasts
for a time before then. Press `h` on it in Crews to release it early.

The pick stays with its crew when Moves or Crews changes by itself, or by `n`. If that crew leaves the list,
nothing is picked, and `h` does nothing until you pick again with Up, Down or the list's letter.

`h` does nothing in a forecast. Holds are forgotten when the program ends.

## The rota
With `--rota FILE`, live or in a replay, a shift is **expected** if it starts later than now, and its
crew has no report, is off duty, or is free with a reported shift end no later than that start. In a
forecast, an expected crew counts like a free one at its rota base, and the map has it in brackets:
`(M3)`. Each expected start and end up to 24 hours ahead has a forecast. The rota never changes the
present's total, shading, gaps or star.

A move, even in the present, also counts the expected crews that start by its arrival, though it can't
move them. **`27,800 rely on relief` means that those residents lose their cover if such a crew is
late.**

Problems names each crew that's `missing`, because it's off duty or has no report while its shift is
running. It also names each one that isn't off duty and has no row in the rota.

## The files
All are CSV. All but the status file need a header, and a mistake in one stops the program at the start.

- **Places:** `name,x,y,population,standby`. x runs east and y north, in any one unit, and they're
  only for drawing. A junction has a population of 0. `standby` is `yes` where a crew can wait. If
  that column is missing or all blank, a crew can wait anywhere.
- **Roads:** `from,to,minutes,one_way`. A road runs both ways unless the optional `one_way` is `yes`.
  Two rows that join the same two different places in opposite directions must have the same minutes,
  unless both are marked one way. Of several rows in the same direction, the quickest counts.
- **Status:** `time,crew,status,place,base,shift_end`, in that order, with a line ending on every
  line. `status` is `free`, `busy`, `resting` or `off`, and only `free` needs the last three cells.
  Times need a `Z` or an offset, and are shown in the local zone. To correct a line, add a new one.
  A free line never undoes a busy or resting one with the same time, and any other tie goes to the
  later line.
- **Rota:** `crew,base,start,end`, one shift to a row, in any order, with names and times as in the
  status file. A crew's shifts may be back to back, but can't overlap. Edits are followed. While it has a
  mistake or can't be read, Problems says why, and all else is as with no rota.

## Limits
- **A crew that's stood down within the same minute needs a later time** on its free line, if only by
  a second.
- **A line that's dated over a minute ahead is a problem,** and takes its crew out of cover. If it's at
  most 15 minutes ahead when it's read, whatever it says, no free line for that crew with an earlier time
  counts from then on, even if the file is replaced. One that's further ahead may have a mistyped date, so
  it's dated like a line with no time, and a late or repeated free line can then show a busy crew as cover.
- A misspelled name, such as `Ml` for `M1`, is taken for a new crew with no problem listed unless
  there's a rota, so the real one stays cover, or counts twice, until it falls silent.
- Lines that were already in the file at a start or an edit, or are replayed, can only be dated by what
  the file says, so a late free line below an undated bad one may count, as may one that was refused as
  dated ahead once its time has come.
- A correction that's dated before an undated bad line was read is refused, so a sender that stamps
  whole minutes may have to send it again.
- Deleting a call from a live file doesn't free its crew, which needs a new line with a later time.
- A line that has gone from a live file only counts against free lines. So its crew may be shown by an older
  busy or off line, or have no report, and its next shift in the rota may then be expected.
- A free line that's sent again undoes a bad line with the same time or an earlier one, even after the file
  has been emptied. Only a copy of the file that's put back in one go leaves the crew unclear.
- A free crew counts until its shift ends, even if it has to leave for its base sooner, so the map and
  the forecasts overstate cover for as long as that drive takes. So does an expected crew that's moved.
- **Forecasts and moves trust expected crews to start on time, at their bases.** Once a shift has
  started, it counts only by its crew's own report, so the cover drops until that comes. A missing crew's
  later shifts are still expected.
- A crew that's busy, resting, silent or unclear has no expected shift, even tomorrow's. Nor is a shift
  expected if its crew has reported a shift end after its start. Forecasts then understate cover.
- A misspelled name in the rota is taken for another crew, which is expected and then missing. So is a
  row that starts with `#`, since the rota has no comments.
- Only the first mistake in the rota is given, and nobody is expected or missing while the status file
  can't be read.
- A crew that isn't off duty is never missing, so one that's at the wrong base, or working outside its
  rota hours, isn't flagged.
- A held crew that Crews doesn't list, as when the status file can't be read, can't be released until
  it's listed again. Its hold still ends on time.
- Names that look the same, as with a doubled or no-break space, may be two crews.
- The status file's header isn't read, so columns in another order may go unnoticed.
- A call with no line ending is forgotten if it's cut from the file.
- A county file that's cut short may be accepted, and so is a misnamed one-way column that says `true`.
- Times show no offset on the night that the clocks go back.
- In a very large county, each press of Right has its own wait.

## What's proved, and what's tested
The proofs start from the county, the status lines and the rota's rows as they've been parsed, and end
at the numbers that the desk keeps for the screen. They cover the calls that return, so they don't rule
out a crash.

Proved, of the roads:
- A drive time is that of the quickest route, with one-way roads taken only in their own direction.
  A post's areas are just the inhabited places within the target of it.

Proved, of a live status file:
- Each look at the file reads what's in it, and each whole line is taken once, in order, as it grows.
- A line is bad if it can't be parsed, or is dated over a minute ahead when it's read. It only puts the
  crews that it names in doubt. Any other whole line is good.
- A crew is free only on the word of a good line. No good line about it is newer, and no bad line above
  counts as newer (NOTES.md says how those are dated). No line below names it and is bad, is half written
  or says anything but free.
- A whole line that's dated ahead when it's read, by 15 minutes at most, counts as newer than its crew's
  free lines with an earlier time. For a garbled line, that's proved of the names and times that were
  picked out of it then.
- A free line never undoes a whole busy or resting line with the same time, even one that was dated ahead.
- A whole line that has been read, and that counts as newer than a free line or wins such a tie, still
  does so if the file is edited, cut short or replaced. For a bad line, that's proved of the names that were
  picked out of it when it was read. No crew counts while the desk knows the file is lost.
- A crew's newest good line becomes its report, unless one of those rules holds it back, or what the desk
  remembers of the file before it changed.

Proved, of the desk after every line, tick and key, in a replay too:
- It has one report for each crew. A crew is cover exactly when that report says it's free, it isn't
  silent or dated over a minute ahead, and its shift hasn't ended. The present has just those crews,
  whatever the rota says. A forecast has just those of them whose shifts end later, and the expected
  crews that are on shift then. No crew is in it twice.
- A shift is expected, and a crew is missing, exactly when "The rota" above says so, and never while the
  rota or the status file is unusable. No two of a crew's shifts in the rota overlap.
- An area's count is how many of the crews that are cover can drive to it within the target, and the gaps
  are the inhabited places with none. The covered total counts each resident in reach once, and nobody else.
- Each free crew's shift end has a forecast, with its true total, as does each expected start and end up
  to 24 hours ahead, and no other time.
- No standby post would add more residents than the starred one, which adds the number shown.
- Each listed move sends a crew that's on shift to a standby post. The roads take it there and on to its
  base before its shift ends.
- Once the moves above it are made, a move raises the total on arrival by the number shown, and wins and
  loses just the places that it names. It also raises that total if it's made alone. The total counts the
  free and expected crews that are on shift then. A proved check tries each move and its return again at
  each tick, and the moves are planned again if one fails.
- A listed move with no warning raises that total whichever of the moves above it are made. Making one
  from below it first isn't covered.
- Those who rely on relief are just the residents whom the move leaves, and whom only crews that start
  during its drive cover on arrival.
- No listed move is for a crew that's held when it sets off. A crew is back in the planning as soon as
  its hold ends or is released.
- Only a free crew can be held, and its hold is for 20 minutes. Lines, ticks, a lost status file and other
  crews' holds don't change its end. A release ends it at once.
- Holding or releasing a crew changes neither the totals, the counts, the gaps, the star nor the
  timeline, and all that's said of them above is true whoever is held.

Proved, at the moment when moves are planned: of the moves that meet the rules above, each listed one is
the best that's left, with at most one for each crew, and the list only ends when none is left. **That may
not be the best set of moves.** A move that only helps after another, as by filling the gap that it
leaves, is never listed.

Only tested:
- Parsing all four files, refusing roads that clash, telling a comment from a line that has run into one,
  matching names, and picking names and times out of a bad line, even those of a crew that's yet to report.
  **A line whose crew's name is itself garbled or misspelled can't take that crew out of cover.**
- When a replay's lines take effect, and so what late, tied and bad lines do in a replay.
- That a bad line that's in the file at the start, with no good line after it, counts as written then.
- That a bad line counts just as long once it has gone from the file as if it had stayed. What isn't proved
  is a name that was only found in it later, and a free line above it that isn't dated before it.
- That a bad or deleted line holds a crew back no longer than it should, and that the desk still
  remembers the old lines when a lost file comes back.
- That the desk's rota is the one in the file, that only a shift that overlaps is refused as one, and
  which crews have no row in it.
- Looking at the files twice a second, telling the desk when one is lost, and giving it the right time.
- That just the moves whose worst case doesn't gain have the warning.
- Looking for better moves as soon as the free crews change, and within a minute as time passes.
- The keys, including which crew is picked and which `h` acts on, and all that's drawn or written on the
  screen, including the order of the gaps, their nearest crews, the names after `Held:`, a move's "there"
  and "leave by" times, and that a move is either whole or says that it's cut short.

The screen waits while cover is worked out again after a change. That takes about 0.1 s for 2,500
places and 40 crews, and 2 s for 10,000 places and 100 crews that all have a move to make. A month's rota
adds about half a second, so in such a county an edit that changes the moves can take over two seconds to
show. While a shift change is within a drive's time, the wait also comes every 50 s, whenever a listed
move changes, and whenever an expected start comes within that time or passes. It comes too when a
crew is held or released, or a free crew's hold ends.
