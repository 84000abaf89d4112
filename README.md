# Gaps in Ambulance Cover
This is a terminal program for the person who staffs a county's ambulances. It follows a file of crew
statuses, and draws a live map of the neighborhoods that no free crew could reach in time. It also shows
how cover will change as shifts end, suggests where crews could wait to close the gaps, and marks where one
extra crew would help most. It only reads files.

## Try it
Build the program, and replay an evening in the demo county:

    stet build
    TZ=UTC tmp/main demo/places.csv demo/roads.csv demo/status.csv --replay 2027-01-08T17:40Z

In a window of 80 by 24, the screen starts like this:

    REPLAY 17:40:00 80.4% covered in 8 min: 83,800 of 104,200, 6 of 9 crews free
    Now 80.4% → 18:00 M3 off 75.4% → 18:30 M7 off 73.6% → 19:00 M4 off 52.4% → 22:0…
    Moves  Gaps  Crews  Problems
    ────────────────────────────────                     ░░░░░░   //////
    1. M1 to Eastwick         +9,000   ///// ░░░░░░    ░░░░░░░░░/////////
      25.5 min from Old Town         ////////░░░░░░░▒▒▒▒░░░⡠⡀░░░Pinewood// ++++++++
      there 18:05, leave by 22:34    /Quarry/░░⣀⣀⣀⣀▒▒▒▒⢀⡠⠒⠉░⠈⠢⡀░░//⡰⠁///++++++++++++
    2. M7 to Brookvale        +7,600 ////⠸⡀//⢀⠔⠁░░░⠉⠉M6⡁▒▒░░░░⠈⠒⢄░⡔⠁░+++++Foxholes++
      20 min from Harbor             /////⢣/⢠⠊/░░░░▒▒⡜▒⠈⠢⡀▓▓▓▓⣀⡠⠴⡟⠒⠒Newlands+⡜+++++
      there 18:00, leave by 18:10     /Fernhill/▒▒▒▒⢠⠃▒▓⣀⡨⠦⡒⠊⠉▓░⢸░░░░++++⠱⡀░⡜░░+++
      but 1,900 lose cover             /////⠱⡀▓▓▒▒▒M3⠒⠊⠉▓▓▓⠈⠒⢄▓⢀⠇░░░░░+░⢀⣀ ★ ░░+++++

The first line says that 83,800 of the 104,200 residents are **covered**, which means that a free crew could
drive to them within 8 minutes. The second line is the timeline, which says that cover will fall to 75.4%
when M3's shift ends at 18:00. The list suggests sending M1 to wait at Eastwick, which would cover 9,000
more residents. M1 would get there at 18:05, and has to leave by 22:34 to be at its base when its shift ends.

The map shades each area by how many free crews could reach it in time. The dotted lines are roads, and the
free crews are named where they stand.

| On the map | What it means |
|-|-|
| `//`, red | No crew could reach the area in time, so it's a gap. |
| `░░`, amber | One crew could. |
| `▒▒`, green | Two crews could. |
| `▓▓`, blue | Three or more could. |
| `+` and `x` | The picked move would win this area, or lose it. |
| `★` | One extra crew would help most here. |

Press `n` to skip five minutes. M4 has then gone out on a call, and cover is down to 59.3%.

| Key | What it does |
|-|-|
| Right, Left, Esc | Shows the forecast for the next shift change, the one before, or the present. |
| m, g, c, p | Lists the moves, the gaps, the crews, or the problems in the files. |
| Up, Down | Picks an item in the list, which the map points out. |
| h | Holds the picked crew, or releases it. |
| +, - | Zooms in on the picked item, or out. |
| n | Skips five minutes of a replay. |
| q | Quits. |

## Follow a live file
Without `--replay`, the program follows the status file as it grows. Start it with one free crew:

    echo "$(date -Iseconds),M1,free,Old Town,Harbor,$(date -Iseconds -d '+4 hours')" > tmp/live.csv
    tmp/main demo/places.csv demo/roads.csv tmp/live.csv

It shows 37,900 residents covered. Send that crew on a call from another terminal, and the total drops to 0:

    echo "$(date -Iseconds),M1,busy" >> tmp/live.csv

`--target 10m` changes the longest drive that counts as cover, which is 8 minutes by default.
`--silent-after 15m` changes how long a free crew counts without a new line, which is 30 minutes by default.
After that the crew is **silent**, so one that stays free has to keep reporting.

## The files
All the files are CSV. All but the status file need a header, and a mistake in one of those stops the
program at the start.

- **Places** has `name,x,y,population,standby`. x runs east and y north, in any one unit, and they're only
  for drawing. A junction has a population of 0. `standby` is `yes` where a crew can wait. If that column is
  missing or all blank, a crew can wait anywhere.
- **Roads** has `from,to,minutes,one_way`. A road runs both ways unless the optional `one_way` is `yes`.
- **Status** has `time,crew,status,place,base,shift_end`, in that order, with a line ending on every line.
  `status` is `free`, `busy`, `resting` or `off`, and only `free` needs the last three cells. Times need a
  `Z` or an offset, and are shown in the local zone.
- **The rota** is optional, and has `crew,base,start,end`, one shift to a row, in any order. Names and times
  are written as in the status file. A crew's shifts may be back to back, but can't overlap.

A crew's status is that of its line with the latest time, so to correct a line, add a new one. A line is
**bad** if it can't be parsed, or if a live file dates it over a minute ahead. It may have been a call, so
each crew that it names is **unclear**, and isn't cover until it has a good line. No crew counts while the
status file can't be read. NOTES.md has the exact rules for late, tied, bad and deleted lines.

## Moves
Moves are chosen one at a time, greatest gain first, with at most one for each crew. That may not be the
best set of moves, and one that only helps after another is never listed.

A move's gain is for the moment when the crew arrives, so it may take over from a crew that's about to go
off. A shift that ends after the arrival doesn't affect the gain, so look at the forecasts for what follows.

The gain also assumes that the moves above it are made. **A move that says `only after the moves above` may
gain nothing, or lose cover, if you skip some of them.** That warning is cautious, so the move may have been
safe. Any other move gains whichever of them are made, though the amount may differ.

A move that's too tall for the window ends with `cut short`, and may have a warning that you can't see.

## Holding a crew
A crew that's restocking or refuelling can take a call, but can't be sent to standby. Pick its move, or pick
it on Crews, and press `h`. It's still cover, but for 20 minutes the moves are planned without it, whatever
it reports. Moves then says `Held: M1`, and Crews says when the hold ends. Press `h` on it in Crews to release
it early. `h` does nothing in a forecast, and holds are forgotten when the program ends.

## The rota
With `--rota FILE`, the forecasts and the moves count on relief crews too. To see that, add
`--rota demo/rota.csv` to the replay above. M10 is then due at 18:00, and never reports.

A shift is **expected** if it starts later than now, and its crew has no report, is off duty, or is free with
a reported shift end no later than that start. In a forecast, an expected crew counts like a free one at its
rota base, and the map has it in brackets, as `(M3)`. Each expected start and end up to 24 hours ahead has a
forecast.

A move counts the expected crews that start during its drive, though it can't move them. If it says
`10,400 rely on relief`, those residents lose their cover if such a crew is late.

A crew is **missing** if it's off duty or has no report while its shift is running, and Problems names it.
Edits to the rota are followed. While it has a mistake or can't be read, Problems says why, and the program
does without it.

## Limits
Status lines:
- A crew that's stood down in the same minute as its call needs a later time on its free line, if only by a
  second.
- A line that's over a minute ahead takes its crew out of cover. If it's at most 15 minutes ahead when it's
  read, that crew's free lines with an earlier time no longer count, even if the file is replaced. One that's
  further ahead is treated as having no time, so a late or repeated free line can then show a busy crew as cover.
- A misspelled name, such as `Ml` for `M1`, is taken for a new crew, and is only a problem if there's a rota.
  The real crew stays cover, or counts twice, until it falls silent.
- Names that look the same, as with a doubled or no-break space, may be two crews.
- The status file's header isn't read, so columns in another order may go unnoticed.
- Lines that were already in the file at a start or an edit, or are replayed, can only be dated by what the
  file says. So a late free line below a bad one with no time may count. So may a free line that was refused
  for being dated ahead, once its time has come.
- A correction is refused if it's dated before the program read a bad line with no time, so a sender that
  stamps whole minutes may have to send it again.
- A free line that's sent again undoes a bad line with the same time or an earlier one, even after the file
  has been emptied. Only a copy of the file that's put back in one go leaves the crew unclear.
- Deleting a call from a live file doesn't free its crew, which needs a new line with a later time. But a call
  with no line ending is forgotten if it's cut from the file.
- A line that has gone from a live file only counts against free lines. So its crew may be shown by an older
  busy or off line, or have no report, and its next shift in the rota may then be expected.

Forecasts and the rota:
- A crew counts until its shift ends, even if it has to leave for its base sooner, so the map and the
  forecasts overstate cover for as long as that drive takes. That goes for an expected crew that's moved, too.
- Expected crews are trusted to start on time, at their bases. Once a shift has started, it counts only by its
  crew's own report, so the cover drops until that comes. A missing crew's later shifts are still expected.
- A crew that's busy, resting, silent or unclear has no expected shift, even tomorrow's. Nor is a shift
  expected if its crew has reported a shift end after its start. Forecasts then understate cover.
- A misspelled name in the rota is taken for another crew, which is expected and then missing. So is a row
  that starts with `#`, since the rota has no comments.
- Only the first mistake in the rota is given. Nobody is expected or missing while the status file can't be read.
- A crew that isn't off duty is never missing, even if it's at the wrong base or outside its rota hours.

The county and the screen:
- A county file that's cut short may be accepted, and so is a misnamed one-way column that says `true`.
- A held crew that Crews doesn't list, as when the status file can't be read, can't be released until it's
  listed again. Its hold still ends on time.
- Times show no offset on the night that the clocks go back.
- The screen waits while cover is worked out again. That takes about 0.1 s for 2,500 places and 40 crews, and
  2 s for 10,000 places and 100 crews that all have a move to make. A month's rota adds about half a second.
  There's a wait when the free or held crews change, when a listed move changes, and when an expected start
  comes within a drive's time or passes. While a shift change is that near, there's also one every 50 s.
- In a very large county, each press of Right has its own wait.

## What's proved
The proofs start from the files' rows as they've been parsed, and end at the numbers that are kept for the
screen. They don't rule out a crash. `stet prove --thorough` checks them.

For a live status file:
- Each look at the file reads what's in it, and takes each new whole line once, in order. Any that isn't bad
  is good, and a bad one puts just the names that were found in it in doubt.
- A crew is only free if a good line says so, and none of these is true:
  - A good line about the crew has a later time.
  - A bad line that names it has a later date. A bad line with no usable time is as new as the good lines
    above it and, if it was added, as the moment when it was read. One that was up to 15 minutes ahead is as
    new as its own time.
  - A whole line says that it's busy or resting at the same time, even one that was dated ahead.
  - A line below names it, and is bad, is half written or says anything but free.
- The first three still apply after the other line has gone from the file. For a bad line, that's proved of the
  names and times that were found in it when it was read.
- A crew's newest good line becomes its status, unless one of those rules, or what's remembered of the file
  before it changed, stops it. No crew counts while the file is known to be lost.

For the cover and the forecasts, after every line, tick and key, live or in a replay:
- A drive time is that of the quickest route, with one-way roads taken only in their own direction.
- Each crew has one status. It's cover exactly when that says free, it isn't silent or dated over a minute
  ahead, and its shift hasn't ended. The present has just those crews. A forecast has those whose shifts end
  later, and the expected crews that are on shift then, with no crew twice.
- An area's count is how many of those crews can reach it within the target, and the gaps are the inhabited
  places with none. The covered total counts each resident in reach once, and nobody else.
- A shift is expected, and a crew is missing, exactly as "The rota" says, and never while either file is
  unusable. No two of a crew's shifts overlap.
- Each free crew's shift end has a forecast with its true total, as does each expected start and end up to 24
  hours ahead, and no other time.
- No standby post would add more residents than the starred one, which adds the number shown.

For the moves and the holds:
- Each listed move sends a crew that's on shift, and isn't held, to a standby post. The roads take it there and
  on to its base before its shift ends.
- Once the moves above it are made, it raises the total on arrival by the number shown, and wins and loses just
  the places that it names. It also raises the total if it's made alone. A proved check tries each move again at
  each tick, and the moves are planned again if one fails.
- A move with no warning raises the total whichever of the moves above it are made. Making one from below it
  first isn't covered.
- Those who rely on relief are just the residents whom the move leaves, and whom only crews that start during
  its drive cover on arrival.
- When the moves are planned, each is the best that's left, and the list only ends when none is left.
- Only a free crew can be held. Its hold lasts 20 minutes unless it's released, and then the crew is back in the
  planning at once. A hold changes neither the totals, the counts, the gaps, the star nor the timeline.

## What's only tested
`stet test --thorough --scripts` runs the tests. These are the jobs that no proof covers:
- Parsing the four files, refusing roads that clash, telling a comment from a line that has run into one,
  matching names, and finding names and times in a bad line. **A line whose crew's name is itself garbled or
  misspelled can't take that crew out of cover.**
- When a replay's lines take effect, and so what late, tied and bad lines do in a replay.
- Dating a bad line by the start of the program, if it was in the file then and no good line follows it.
- That a deleted bad line still counts against a name that's only found in it later, and against a free line
  above it that isn't dated before it.
- That a bad or deleted line keeps a crew out of cover no longer than it should, and that old lines are still
  remembered when a lost file comes back.
- That the rota in use is the one in the file, that only a shift that overlaps is refused as one, and which
  crews have no row in it.
- Looking at the files twice a second, noticing that one is lost, and reading the clock.
- That just the moves whose worst case doesn't gain have the warning.
- Looking for better moves as soon as the free crews change, and within a minute as time passes.
- The keys, the pick, and all that's drawn or written on the screen. That includes the order of the gaps, their
  nearest crews, a move's times, and that a move is either whole or says that it's cut short.
