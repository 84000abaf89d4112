# Reviews

## 2027-01-08, at 025474d
One bug was found. Unless it says otherwise, each case uses the demo county and the default options,
with crews that reported free at their bases at 12:00, until 20:00.

### What was tried
All of it was on the built program, in a terminal.
- 120 drawn replays with a rota, holds, releases, skips and forecasts. On 3,600 screens, the total, the
  star's gain, `Held:`, and the moves with their gains and times all agreed with a separate model.
- A status file that was cut short, removed, doubled, or replaced by a pipe, a link or an older copy.
  Late, tied, undated and postdated lines, and odd characters in names.
- Rotas that were empty, doubled or cut short, or had a byte order mark or spare columns.
- 35 held crews, keys in a burst, windows from 1 by 1 to 400 by 150, odd targets, and the year 9999.
- 10,000 places and 100 crews, with a month's rota, dense roads, a million lines or 100,000 bad ones.
  Each started, and showed a hold or a call, within 2 s.

### Bug: a repeated free line undoes a newer call, if the sender's clock is over a minute fast
**Input.** Follow an empty live file, and add these lines at 22:23:04, 22:23:10 and 22:23:20. The
sender's clock is 70 s fast, and the third line is the first one again.

    2027-01-08T22:24:14Z,M1,free,Ring Road,Ring Road,2027-01-09T00:53:04Z
    2027-01-08T22:24:20Z,M1,busy
    2027-01-08T22:24:14Z,M1,free,Ring Road,Ring Road,2027-01-09T00:53:04Z

**The right answer.** M1 is busy or unclear, and nobody is covered, since the call is its newest line.
SPEC.md says that a busy crew never counts. Rule 7 of NOTES.md says that a late line never makes a crew
look free, and neither of its limits applies. README.md called it proved that no newer whole line has
been read about a free crew. The owner has also settled that such a call beats a free line with the same
time, and this free line is older still.

**What it did.** From the third line on, M1 was free, with `27,800 of 104,200, 1 of 1 crews free`. At
22:24:26, after the call's own time, it was still free, and was offered `M1 to Old Town +10,100`. Problems
said only that lines 1 and 2 were dated in the future. A restart on the same file showed M1 as busy. It
also happens if M1 has a good, earlier report.

NOTES.md dates a line from the future by when it's read, which allows this, and so conflicts with rule 7.

### For the owner to decide
These were seen too. They could hurt, but may be what's wanted.
1. **Should the pick stay with its crew?** With M1 and M2 free, pick M2 on Crews. When M10 first reports,
   the pick moves to M10, and `h` holds that. So a line that comes just before the key holds the wrong crew.
2. **Should names that look the same match?** `Medic 1` is free, and then reports busy with a no-break
   space in its name. Crews lists `Medic 1` twice, the free one stays cover, and there's no problem.
   `Kadıköy` and `KADIKÖY` are two crews too.
3. **Should a status header in another order be refused?** Under `time,crew,status,base,place,shift_end`,
   a crew at Cold Ash whose base is Old Town is shown at Old Town, covering 37,900, with no problem.
4. **Should a move be offered that only helps after another?** With M1 at Ring Road, M2 at Four Ways and
   M3 at Brookvale, the list ends after M1 to Old Town and M2 to Eastwick. M3 to Elm Park would then add
   7,200, but is left out, since it doesn't gain alone.
5. **Should a call with no line ending be remembered?** If it's cut from a live file, its crew is free
   again at once, with no problem. A whole one is remembered.
6. **Should a crew that has been busy for hours be flagged?** One that was last heard at 19:00 yesterday,
   and was due at 08:00 today, isn't missing at 12:00. Crews says `last heard 19:00`, with no date.
7. **Should a rota row that starts with `#` be refused?** `#M3` at Eastwick from 13:00 still raises that
   forecast from 26.6% to 49.0%, with no problem yet. README.md gives this limit.
8. **Should a crew that reports a later end than its rota's be flagged?** One whose rota ends at 12:10,
   but that reports 20:00, is offered a move with `leave by 19:51`. README.md gives this limit too.
9. **When should a replay's badly dated lines count?** An undated `M1,busy` below M2's line of 12:20
   already makes M1 unclear at 12:05. A call at 12:01 with tomorrow's date leaves M1 free, with no problem.

The limits that the owner has already accepted for misspelled names, a free line that ties with an off
one, a shift that ends just after an arrival, and a crew that's far from its base were as described.
