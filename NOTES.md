# Notes

## Open questions
- Should a line that has gone from the file count against anything but a free line? Today it doesn't, whether
  it was good or bad. So a crew whose garbled call is deleted is shown by an older busy or off line, or has no
  report, and isn't unclear. It isn't cover now, but its next shift in the rota may be expected.
- Should a free line that's sent again undo a bad line with the same time, or an earlier one? It does while
  that line is in the file, so it also does after the file has been emptied. Only a copy of the file that's
  put back in one go leaves the crew unclear.

## What must always hold
1. A crew that's busy, resting, silent or past the end of its shift is never shown as cover, except in a
   forecast for a time within a later shift that's expected.
2. An area is shaded by just the free crews that can drive to it within the target, and in a forecast
   the expected ones too.
3. Each resident counts once in the covered total, however many crews are near.
4. A suggested move raises the covered total on arrival by just the number shown, allowing for every
   shift that has ended by then, if the expected crews start on time.
5. No crew is sent where it can't get back to its base before its shift ends.
6. No standby post would gain more from one extra crew than the one that's shown first.
7. A status line that's late, garbled or half written never makes a crew look free, and a live free
   line never counts once a newer whole line about its crew has been read. That's within the limits that
   README.md gives for misspelled names, lines dated far ahead and lines that were already in the file.
8. A free line never undoes a busy or resting line that has the same time.
9. A listed move with no warning raises the covered total on arrival, whichever of the moves above it
   are made.
10. The rota never changes the present's covered total, shading, gaps or star.
11. No crew counts twice at one time, and a shift that has started counts only by its crew's own report.
12. A held crew is never offered a move that would set off during its hold.
13. A hold never changes the covered total, shading, gaps, star or timeline.
14. A move that looks whole on the screen has no hidden warning, in a window of any size.
15. A change that the coordinator didn't make never passes the pick from one crew to another.

## Other rules
- Names of crews and places match whatever their case, and without any characters that can't be seen.
- Case, spaces, hyphens and underscores don't matter in the header of a county file or the rota. Other
  columns are ignored, but a county file's that says yes or no is refused if there's no `standby` or
  `one_way` column.
- A crew's newest line by time is its status, and a tie goes to the later line in the file, except as
  rule 8 says. So a free line counts below an off line or a bad line with its time.
- A free line below a busy or resting one with just the same time is a problem, whatever is between
  them, and even if that one was dated too far ahead when it was read. The crew is unclear, unless it
  has a line with a later time.
- A line is a problem if it can't be parsed, has no line ending yet, is dated over a minute ahead of
  a live clock, or takes a crew out of cover but is dated before that crew's free line. Each known
  crew that it names is then unclear, and isn't cover, until its next good line.
- A crew's name counts anywhere in a bad line, except in a time or as part of a longer word or number.
- A free line is a problem too if it may be older than a bad line above it that names its crew, even
  one from before the crew's first report. It can't make the crew free.
- A bad line is dated by the time just before the crew's name. With none, or one over a minute ahead, a
  line that's added to a live file is dated when it's read, and is newer than its crew's earlier lines,
  even those that have gone from the file. One that was there already, or is replayed, is as new as the
  good lines above it, and newer than its crew's. Any bad line that was there when a live file was read
  from the top, and that no good line follows, is dated no earlier than that.
- If the last time before a crew's name in a live bad line is ahead, by 15 minutes at most, the line is
  dated no earlier than that time, even if other words come between them. That's judged each time the line
  is read, so one that was further ahead may come within the limit when the file is edited.
- In a replay, a line that takes a crew out of cover does so from its own time, even if it's late.
- Blank lines, lines that start with `#` and a header are skipped in the status file. But one with a
  time and then a status cell in it is a problem, since a line may have run into it. A line with just
  `#` before it is taken to be commented out.
- The status file is read twice a second. If it's edited or replaced, it's read from the top.
  While it can't be read, no crew counts. It has to exist at the start.
- Until the program ends, it remembers what a live file has said. A free line doesn't count if it's
  older than a line, good or bad, that was once there about its crew, or has the time of a whole busy
  or resting one. So a bad line that's mended in place, and keeps its time, only counts if it was
  added with a usable time since the last start or edit. A bad line that has gone from the file counts
  against a crew that first reports later, too.
- A free line that a problem below it had made unclear stays so if the file is edited or put back without
  that problem, whatever their times. If it's added again, it counts as it would below that problem.
- No time is allowed for getting under way, so take that off the target.
- A drive of exactly the target is within it. A return exactly at the shift's end is too late.
- The rota is read twice a second too. Its first mistake is the one that's given, and of two shifts
  that overlap, that's the lower row. A replay uses the rota as it is now.
- A shift is expected if it starts later than now, and its crew now has no report, is off duty, or is
  free with a reported shift end no later than that start. A crew that only a bad line names has no
  report. So a missing crew's later shifts are still expected. Nobody is expected or missing while the
  status file can't be read.
- A forecast only ends shifts and starts expected ones. It assumes no new calls, silences or moves, and
  its moves set off at the forecast's time.
- Each free crew's shift end has a forecast, and so does each expected start and end up to and
  including 24 hours ahead. A later shift has none of its own, but counts in any forecast or move that
  falls within it. A forecast stays on show if the shift that it was for goes from the rota.
- An expected crew stands at its rota base from its start until just before its end, and has to be back
  there before that end. It's named as the rota spells it. Three or more at one place are `(3 crews)`
  on the map.
- A crew is missing if it's off duty or has no report while a shift of its is running. That's judged now,
  even in a forecast, which lists the crew as missing unless it's expected at that time.
- Problems lists the rota's mistake, then the missing crews, then those that aren't off duty and have no
  row in the rota, and then the status lines.
- A crew returns to the base that its newest report names. A move needs no least time on standby. It
  says when the crew has to leave again, and the coordinator judges whether it's worth making.
- Moves are chosen one at a time, greatest gain first and then shortest drive, with at most one for
  each crew. That may not be the best set.
- Only a crew that's on shift and isn't held when a move sets off can be moved. The move is judged among
  the free and expected crews, held or not, that are on shift when it arrives. A shift that ends exactly
  on arrival is over, and one that starts then counts. The order, the residents who lose cover, the
  warning and the map's marks follow the same measure, in forecasts too.
- Residents rely on relief if the moved crew leaves them, and on its arrival, with the moves above made,
  they're covered only by crews that have started since it set off.
- The moves above it count as made, even if they'd arrive later, and it has to gain if it's made
  alone too. Cover along the way isn't counted.
- From the third on, a move has a warning if its worst case wins no more residents than it loses. A
  place is won if it would be under every choice of the moves above, and lost if it would be under any.
- Every listed move, its numbers and its warning stay true as the clock runs. A move that becomes
  helpful, or the best, only because time passes may take up to a minute to appear, but the moves are
  planned again at once when a crew's hold starts or ends.
- A hold runs from the time in the headline, and is over exactly 20 minutes later. Its end is shown
  without its seconds, so one from 12:00:30 is `held until 12:20`, and still holds in a forecast for 12:20.
  One that has ended stays ended, even if the clock is set back.
- A hold is on the crew's name. It lasts through a call, a shift's end, the start of the crew's next shift
  and the loss of the status file. Any held crew that Crews lists can be released, whatever its status.
- Moves and Crews show just the holds that haven't ended by the time on show. `Held:` spells a name as it
  was when the crew was held. If no move is listed, Moves adds that held crews are left out.
- After `h`, or a change of forecast, the pick keeps its row, or takes the last. A list's letter picks its
  first row, and if it's empty, the first to come. On Gaps and Problems, the pick always keeps its row.
- Once the picked crew has left the list, nothing is picked even if it comes back or the forecast is changed.
  Page Up, Page Down and Home then pick the first row too, and End the last.
- The extra crew's post is for the crews as they stand, before any move.
- A percentage is rounded down, and a drive time up.
- A map cell that holds several places shows the worst covered. Labels and roads are left out where
  there's no room for them.
- It exits with 0 after q, 130 after Ctrl-C, 2 for a wrong option or file, and 1 with no terminal.
