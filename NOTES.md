# Notes

## Open questions about the spec
- **Is it enough that the ships are the same?** Two deliveries might use the same ships, but change
  at different islands or on different days. The key could show only one of them, so such a puzzle
  is rejected too: the ships, the barrels and the days are all unique.
- **Where does "always taking the next ship" get off?** The spec doesn't say, so it may get off
  anywhere. Every answer therefore lets some ship go by, even one that begins by going the wrong way.
- **What is "the wrong way"?** Here the first ship's next island, and the island where it leaves the
  letter, are both visibly farther from home than the start, in a straight line on the chart.

## Rules that must always hold
1. The key's delivery works: every ship is where its timetable says, and a letter is collected only
   on a day after it was dropped off.
2. No pupil can get the letter home earlier than the key says.
3. No pupil can get it home on the same day in another way.
4. The answer begins by going the wrong way, or by letting the first ship leave.
5. Always taking the next ship never solves the puzzle.
6. The sheet has all that a pupil needs to find the key's answer, and doesn't give it away.
7. The key accounts for every day, including the waits in barrels.
