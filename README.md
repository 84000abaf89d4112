# Gaps in Ambulance Cover
A full-screen terminal map of the neighborhoods that no free ambulance crew could reach in time. It
follows a file of crew statuses, forecasts the cover after each shift end, suggests standby moves,
and stars the post where one extra crew would help most. It only reads files.

Build it with `stet build`, and then replay an evening in the demo county:

    tmp/main demo/places.csv demo/roads.csv demo/status.csv --replay 2027-01-08T17:40Z

Or follow a live file, and add lines to it from another terminal:

    echo "$(date -Iseconds),M1,free,Old Town,Harbor,$(date -Iseconds -d '+4 hours')" > tmp/live.csv
    tmp/main demo/places.csv demo/roads.csv tmp/live.csv --target 10m --silent-after 15m

    echo "$(date -Iseconds),M1,busy" >> tmp/live.csv

`--target` is the longest drive that counts as cover (8m by default). `--silent-after` is how long a
free crew counts without a new line (30m), so a crew that stays free has to keep reporting.

| Key | What it does |
|-|-|
| Right, Left, Esc | Shows the next shift end, the one before, or the present |
| m, g, c, p | Lists the moves, the gaps, the crews, or the status lines with problems |
| Up, Down | Picks an item, which the map points out. A move's gains are marked `+`, and its losses `x` |
| +, - | Zooms in on that item, or out |
| n | Skips five minutes of a replay |
| q | Quits |

A move is judged at its arrival, without the crews whose shifts have ended by then, so it may take
over from a crew that's about to go off. **Shifts that end after the arrival don't affect its gain,**
even a minute after, so look at the forecasts for what follows.

## The files
All three are CSV. The first two need a header, and a mistake in either stops the program.

- **Places:** `name,x,y,population,standby`. x runs east and y north, in any one unit, and they're
  only for drawing. A junction has a population of 0. `standby` is `yes` where a crew can wait. If
  that column is missing or all blank, a crew can wait anywhere.
- **Roads:** `from,to,minutes,one_way`. A road runs both ways unless the optional `one_way` is `yes`.
- **Status:** `time,crew,status,place,base,shift_end`, in that order, with a line ending on every
  line. `status` is `free`, `busy`, `resting` or `off`, and only `free` needs the last three cells.
  Times need a `Z` or an offset, and are shown in the local zone.

## What's proved, and what's tested
Proved, given each crew's newest report and the drive times:
- A crew counts as cover exactly when that report says it's free, it isn't silent or dated over a
  minute ahead, and its shift hasn't ended. An older report never replaces a newer one.
- An area's count is the number of those crews that can drive to it within the target.
- The covered total counts each resident in reach once, and nobody else.
- Given the areas that each post reaches, no post would add more residents than the starred one.

Checked whenever moves are planned and at each tick of the clock, by a check that's proved. Among the
crews whose shifts end after a move arrives, it raises the total by the number shown once those above
it are made, wins and loses just the places that it names, and still raises the total if it's made
alone. It also gets its crew back to base before its shift ends. If a listed move no longer passes,
the moves are planned again. The program would stop rather than show a new one that failed.

Only tested, against slow models: the drive times, the areas that a post reaches, following a file
that arrives in pieces, and that the best move is the one listed first. Also only tested: parsing,
bad lines, keeping the screen up to date, giving that check the right crews and time, finding a
better move within a minute, and drawing.

The screen waits while cover is worked out again after a change. That takes about 0.1 s for 2,500
places and 40 crews, and 2 s for 10,000 places and 100 crews that all have a move to make. While a
shift end is within a drive's time, that also happens every 50 s, and whenever a listed move changes.
