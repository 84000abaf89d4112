# Reviews

## 2027-01-08, at 025474d
One bug was found. Unless it says otherwise, each case uses the demo county and the default options,
with crews that reported free at their bases at 12:00, until 20:00.

### What was tried
All of it was on the built program, in a terminal.
- 120 drawn replays with a rota, holds, releases, skips and forecasts. On 3,600 screens, the total, the
  star's gain, `Held:`, and the moves with their gains and times all agreed with a separate model.
- A status file that was cut short, removed, doubled, or replaced by a pipe, a link or an older copy.
  Late, tied, undated and postdated lines, and odd characters in names.
- Rotas that were empty, doubled or cut short, or had a byte order mark or spare columns.
- 35 held crews, keys in a burst, windows from 1 by 1 to 400 by 150, odd targets, and the year 9999.
- 10,000 places and 100 crews, with a month's rota, dense roads, a million lines or 100,000 bad ones.
  Each started, and showed a hold or a call, within 2 s.

### Bug: a repeated free line undoes a newer call, if the sender's clock is over a minute fast
**Input.** Follow an empty live file, and add these lines at 22:23:04, 22:23:10 and 22:23:20. The
sender's clock is 70 s fast, and the third line is the first one again.

    2027-01-08T22:24:14Z,M1,free,Ring Road,Ring Road,2027-01-09T00:53:04Z
    2027-01-08T22:24:20Z,M1,busy
    2027-01-08T22:24:14Z,M1,free,Ring Road,Ring Road,2027-01-09T00:53:04Z

**The right answer.** M1 is busy or unclear, and nobody is covered, since the call is its newest line.
SPEC.md says that a busy crew never counts. Rule 7 of NOTES.md says that a late line never makes a crew
look free, and neither of its limits applies. README.md called it proved that no newer whole line has
been read about a free crew. The owner has also settled that such a call beats a free line with the same
time, and this free line is older still.

**What it did.** From the third line on, M1 was free, with `27,800 of 104,200, 1 of 1 crews free`. At
22:24:26, after the call's own time, it was still free, and was offered `M1 to Old Town +10,100`. Problems
said only that lines 1 and 2 were dated in the future. A restart on the same file showed M1 as busy. It
also happens if M1 has a good, earlier report.

NOTES.md dates a line from the future by when it's read, which allows this, and so conflicts with rule 7.

### For the owner to decide
These were seen too. They could hurt, but may be what's wanted.
1. **Should the pick stay with its crew?** With M1 and M2 free, pick M2 on Crews. When M10 first reports,
   the pick moves to M10, and `h` holds that. So a line that comes just before the key holds the wrong crew.
2. **Should names that look the same match?** `Medic 1` is free, and then reports busy with a no-break
   space in its name. Crews lists `Medic 1` twice, the free one stays cover, and there's no problem.
   `Kadıköy` and `KADIKÖY` are two crews too.
3. **Should a status header in another order be refused?** Under `time,crew,status,base,place,shift_end`,
   a crew at Cold Ash whose base is Old Town is shown at Old Town, covering 37,900, with no problem.
4. **Should a move be offered that only helps after another?** With M1 at Ring Road, M2 at Four Ways and
   M3 at Brookvale, the list ends after M1 to Old Town and M2 to Eastwick. M3 to Elm Park would then add
   7,200, but is left out, since it doesn't gain alone.
5. **Should a call with no line ending be remembered?** If it's cut from a live file, its crew is free
   again at once, with no problem. A whole one is remembered.
6. **Should a crew that has been busy for hours be flagged?** One that was last heard at 19:00 yesterday,
   and was due at 08:00 today, isn't missing at 12:00. Crews says `last heard 19:00`, with no date.
7. **Should a rota row that starts with `#` be refused?** `#M3` at Eastwick from 13:00 still raises that
   forecast from 26.6% to 49.0%, with no problem yet. README.md gives this limit.
8. **Should a crew that reports a later end than its rota's be flagged?** One whose rota ends at 12:10,
   but that reports 20:00, is offered a move with `leave by 19:51`. README.md gives this limit too.
9. **When should a replay's badly dated lines count?** An undated `M1,busy` below M2's line of 12:20
   already makes M1 unclear at 12:05. A call at 12:01 with tomorrow's date leaves M1 free, with no problem.

The limits that the owner has already accepted for misspelled names, a free line that ties with an off
one, a shift that ends just after an arrival, and a crew that's far from its base were as described.

## 2027-01-08, a second look, at efdf9a9
Two more bugs were found. The code hasn't changed, so the one above is still open. The cases use the
same county, options and crews as above, unless they say otherwise.

### What was tried
All of it was on the built program, in a terminal.
- 60 drawn counties with one-way roads, junctions and cut-off places. The timelines agreed with a separate
  model, as did the gaps' order, their nearest crews and the shading on 180 screens: now, in a forecast and
  zoomed in. Only cells under labels differed. Of 111 moves, the 3 that needed a warning had it.
- 40 odd pairs of county files: doubled, swapped, cut short, in other encodings, or with odd numbers,
  coordinates and names. None crashed it.
- 150 drawn teams at 80 by 24, beside a tall window, to see what the list of moves cuts off.
- Garbled calls before and after a live file is emptied or replaced, and free lines repeated after them.
- Signals, Ctrl-Z and `fg`, pipes, few or no colors, time zones, and the night the clocks go back.
- Dense counties of up to 50,000 places, staggered shift ends, and a key held down.

### Bug 1: a garbled call can be forgotten when the file is replaced, and an older free line then counts
**Input.** Follow an empty live file. At 22:52:12, add this line, which lacks a comma:

    2027-01-08T22:52:12Z,Medic 1 busy

Two seconds later, replace the file with an empty one. Two seconds after that, add this late line:

    2027-01-08T22:51:11Z,Medic 1,free,Ring Road,Ring Road,2027-01-09T01:22:11Z

**The right answer.** Medic 1 is unclear, and nobody is covered. NOTES.md says that a free line doesn't
count "if it's older than a line, good or bad, that was once there about its crew", and that a bad line
counts even "from before the crew's first report". Rule 7 says so too, and neither of its limits applies.

**What it did.** It showed `27,800 of 104,200, 1 of 1 crews free`, offered `Medic 1 to Old Town +10,100`,
and said `Every status line was understood.` If the file isn't replaced, nobody is covered, as is right.

It also happens with `TIME Medic 1 busy` and `TIME,M1busy`, but not with `TIME M1 busy`. And it happens to
a crew that has already reported: start with the free line, empty the file, add `TIME,Medic 1 busy`, and
then put the first copy back.

### Bug 2: a move at the foot of the list is shown without its warning
**Input.** Replay from 12:00 in a window of 80 by 24, with M1 and M4 at Millside, M2 at Cold Ash, M3 at
Ring Road, M5 at Southfield and M6 at Newlands. Press no key.

**The right answer.** Move 5 isn't shown without `only after the moves above`, or some sign that it has a
warning. Rule 9 of NOTES.md, and README.md, say that a listed move with no warning gains whichever of the
moves above it are made.

**What it did.** The list ended like this, so move 5 looked as whole and as safe as moves 1 to 3:

    4. M2 to Mere End        +5,000┃
      6 min from Cold Ash          ┃
      there 12:06, leave by 19:54  ┃
      but 1,200 lose cover         ┃
    5. M6 to Eastwick        +1,300┃
      5 min from Newlands          ┃
      there 12:05, leave by 19:55
    ────────────────────────────────

With just move 4 made, move 5 took the total down from 77,600 to 76,000. The warning does appear once the
move is picked, or in a taller window. Until then, the only hint is that the scroll bar is one row short.

### For the owner to decide
These were seen too, and are numbered on from those above.

10. **Should a repeated free line undo a call that was listed as a problem?** A crew is free at 22:51:11.
    A call follows that has the same time and a seventh cell, or that a slow clock dated 22:50:58, and the
    crew stops counting. The same free line, sent again, makes it cover again. NOTES.md allows both.
11. **Should a road that's listed each way be taken as two one-way roads, or refused?** With `A,B,12` and
    `B,A,3`, a crew at A covers B in 8 minutes, with no warning. It does even if the first is marked one way.
12. **Should a county file with no last line ending be flagged?** If `A,B,12` is cut short to `A,B,1`, B is
    shown as covered from A. A roads file with only its header is accepted too.
13. **Should a stray column of `true` be refused, as one of `yes` is?** Under `from,to,minutes,is_one_way`,
    the road `B,A,3,true` runs both ways, so a crew at A covers B.
14. **Should times show their offset on the night the clocks go back?** In British time, at 00:20Z on
    2027-10-31, the timeline reads `01:45 M2 off 26.6% → 01:15 M1 off 0.0%`, and a move says
    `there 01:28, leave by 01:06`.
15. **Should a free line whose shift has already ended be a problem?** A night crew that gives 06:00 with
    today's date is listed as `off duty`, with `shift end 06:00`, and Problems doesn't mention it.
16. **Should a bad line put other crews in doubt?** `TIME,RM1,bsy` makes M1 unclear too, and
    `2027-01-08T12:00,M7,busy`, which has no offset, does so to a crew called `12`. That shows false gaps.
17. **Is the wait in a very large county acceptable?** With 10,000 places and 100 crews that end at
    different times, 60 presses of Right in 2 s took 23 s to work through, and the screen stood still for
    10 s at a time. With 50,000 close places and 40 crews, a call took 18 s to show.
