# Notes

## What must always hold
1. A crew that's busy, resting, silent or past the end of its shift is never shown as cover, except in a
   forecast for a time within a later shift that's expected.
2. An area is shaded by just the free crews that can drive to it within the target, and in a forecast
   the expected ones too.
3. Each resident counts once in the covered total, however many crews are near.
4. A suggested move raises the covered total on arrival by just the number shown, allowing for every
   shift that has ended by then, if the expected crews start on time.
5. No crew is sent where it can't get back to its base before its shift ends.
6. No standby post would gain more from one extra crew than the one that's shown first.
7. A status line that's late, garbled or half written never makes a crew look free, and a live free
   line never counts once a newer whole line about its crew has been read. That's within the limits that
   README.md gives for misspelled names, lines dated far ahead and lines that were already in the file.
8. A free line never undoes a busy or resting line that has the same time.
9. A listed move with no warning raises the covered total on arrival, whichever of the moves above it
   are made.
10. The rota never changes the present's covered total, shading, gaps or star.
11. No crew counts twice at one time, and a shift that has started counts only by its crew's own report.
12. A held crew is never offered a move that would set off during its hold.
13. A hold never changes the covered total, shading, gaps, star or timeline.
14. A move that looks whole on the screen has no hidden warning, in a window of any size.
15. A change that the coordinator didn't make never passes the pick from one crew to another.

## Other rules
These are the ones that neither SPEC.md nor README.md gives.

### The files
- Names of crews and places match whatever their case, and without any characters that can't be seen.
- Case, spaces, hyphens and underscores don't matter in the header of a county file or the rota. Other
  columns are ignored, but a county file's that says yes or no is refused if there's no `standby` or
  `one_way` column.
- Two rows that join two different places in opposite directions must have the same minutes, unless both are
  marked one way. Of several roads in the same direction, the quickest counts.
- The status file and the rota are read twice a second. The status file has to exist at the start, and
  is read again from the top if it does anything but grow.
- Blank lines, lines that start with `#` and a header are skipped in the status file. But one with a
  time and then a status cell in it is a bad line, since a line may have run into it. A line with just
  `#` before it is taken to be commented out.
- Of two shifts that overlap in the rota, the lower row is the mistake. A replay uses the rota as it is now.

### Status lines
- **Ties.** Of a crew's lines with the same time, the lower one wins, so a free line counts below an off
  line or a bad line with its time. The exception is rule 8: a free line below a busy or resting one with
  its time is a problem, whatever is between them, and even if that one was dated too far ahead when it
  was read. The crew is then unclear, unless it has a line with a later time.
- **Problems.** A line is a problem if it's bad, has no line ending yet, or takes a crew out of cover but
  is dated before that crew's free line. Each known crew that it names is then unclear until its next good
  line. A name counts anywhere in a bad line, except in a time or as part of a longer word or number. A free
  line is a problem too, and can't make its crew free, if it's dated before a bad line above it that names
  the crew, even one from before the crew's first report.
- **A bad line's date** is the time just before the crew's name, unless a live file has that over a minute
  ahead. A line with no such time is newer than its crew's lines above it, and takes the latest of these:
  - the times of the good lines above it;
  - when it was read, if it was added to a live file, in which case it's also newer than its crew's lines
    that have gone from the file;
  - in a live file, the last time before the name, even if other words come between them, if that's ahead
    by 15 minutes at most. That's judged each time the line is read, so one that was further ahead may come
    within the limit when the file is edited.

  Any bad line that's there when a live file is read from the top, and that no good line for its crew
  follows, is dated no earlier than that reading.
- **What's remembered.** Until the program ends, the lines that have gone from a live file still count
  against free lines, even those of a crew that first reports later. A replay remembers nothing. A free
  line doesn't count if:
  - it's older than a line, good or bad, that the file once had about its crew. So a bad line that's mended
    in place, and keeps its time, only counts if it was added with a usable time since the last start or edit;
  - it has the time of a whole busy or resting line that the file once had about its crew;
  - a problem below it had made its crew unclear, whatever their times, and the file has been edited or put
    back without that problem. If the free line is added again, it counts as it would below that problem.
- In a replay, a line that takes a crew out of cover does so from its own time, even if it's late.

### Cover and forecasts
- A drive of exactly the target is within it. No time is allowed for getting under way, so take that off
  the target.
- A forecast only ends shifts and starts expected ones. It assumes no new calls, silences or moves, and
  its moves set off at the forecast's time. It stays on show if the shift that it was for goes from the rota.
- An expected start or end that's exactly 24 hours ahead has a forecast. A later one has none of its own, but
  its shift counts in any forecast or move that falls within it.
- An expected crew stands at its rota base from its start until just before its end, and has to be back
  there before that end. It's named as the rota spells it.
- Which crews are expected or missing is judged now, even in a forecast, which lists a missing crew as
  missing unless it's expected at that time. A crew that only a bad line names has no report.
- The extra crew's post is for the crews as they stand, before any move.

### Moves
- Only a crew that's on shift and isn't held when a move sets off can be moved. The move is judged among
  the free and expected crews, held or not, that are on shift when it arrives. A shift that ends exactly
  on arrival is over, and one that starts then counts. The order, the residents who lose cover, the
  warning and the map's marks follow the same measure, in forecasts too. The moves above it count as made,
  even if they'd arrive later, and cover along the way isn't counted.
- A crew returns to the base that its newest report names, and a return exactly at the shift's end is too
  late. A move needs no least time on standby. It says when the crew has to leave again, and the coordinator
  judges whether it's worth making.
- Of two moves with the same gain, the one with the shorter drive is chosen first.
- Residents rely on relief if the moved crew leaves them, and on its arrival, with the moves above made,
  they're covered only by crews that have started since it set off.
- From the third on, a move has a warning if its worst case wins no more residents than it loses. A
  place is won if it would be under every choice of the moves above, and lost if it would be under any.
- Every listed move, its numbers and its warning stay true as the clock runs. A move that becomes
  helpful, or the best, only because time passes may take up to a minute to appear, but the moves are
  planned again at once when a crew's hold starts or ends.

### Holds
- A hold runs from the time in the headline, and is over exactly 20 minutes later. Its end is shown
  without its seconds, so one from 12:00:30 is `held until 12:20`, and still holds in a forecast for 12:20.
  One that has ended stays ended, even if the clock is set back.
- A hold is on the crew's name. It lasts through a call, a shift's end, the start of the crew's next shift
  and the loss of the status file. Any held crew that Crews lists can be released, whatever its status.
- Moves and Crews show just the holds that haven't ended by the time on show. `Held:` spells a name as it
  was when the crew was held. If no move is listed, Moves adds that held crews are left out.

### The screen
- **The pick** stays with its crew when Moves or Crews changes by itself, or by `n`. It keeps its row, or
  takes the last, after `h` or a change of forecast, and always on Gaps and Problems. A list's letter picks
  its first row, and if it's empty, the first to come. Once the picked crew has left the list, nothing is
  picked and `h` does nothing, even if the crew comes back or the forecast is changed. Up, Down, Page Up,
  Page Down and Home then pick the first row, and End the last.
- A move that doesn't fit in the list is left out until it's scrolled to.
- Problems lists the rota's mistake, then the missing crews, then those that aren't off duty and have no
  row in the rota, and then the status lines.
- A percentage is rounded down, and a drive time up.
- A map cell that holds several places shows the worst covered. Labels and roads are left out where
  there's no room for them. Three or more expected crews at one place are `(3 crews)`.
- It exits with 0 after q, 130 after Ctrl-C, 2 for a wrong option or file, and 1 with no terminal.
