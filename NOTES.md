# Notes

## Open questions
SPEC.md leaves these open. Each has the answer that the program uses until the owner gives another.

- **What is the service's target?** Eight minutes of driving, unless `--target` says otherwise. No
  time is allowed for getting under way, so take that off the target.
- **When is a crew silent?** When its newest report is more than 30 minutes old, unless
  `--silent-after` says otherwise. So a crew that stays free has to keep saying so.
- **Where does a crew return to?** Its base, which each report of a free crew names.
- **Should a move allow a least time on standby?** None is asked for. A move says when the crew has
  to leave again, and the coordinator judges whether it's worth making.
- **Do relief crews count in a forecast?** No. A crew counts only once it has reported free.

## What must always hold
1. A crew that's busy, resting, silent or past the end of its shift is never shown as cover.
2. An area is shaded by just the free crews that can drive to it within the target.
3. Each resident counts once in the covered total, however many crews are near.
4. A suggested move always raises the covered total.
5. No crew is sent where it can't get back to its base before its shift ends.
6. No standby post would gain more from one extra crew than the one that's shown first.
7. A status line that's late, garbled or half written never makes a crew look free.
