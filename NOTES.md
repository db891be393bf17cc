# Notes

## Open questions about the spec
- **Is it enough that the ships are the same?** Two deliveries might use the same ships, but change
  at different islands or on different days. The key could show only one of them, so such a puzzle
  is rejected too: the ships, the barrels and the days are all unique.
- **Where does "always taking the next ship" get off?** The spec doesn't say, so it may get off
  anywhere. Every answer therefore lets some ship go by, even one that begins by going the wrong way.
- **What is "the wrong way"?** Here the first ship's next island, and the island where it leaves the
  letter, are both at least 15 mm farther from home than the start, in a straight line on the
  sheet's chart. In about 4% of these puzzles the ship heads sideways more than backward, as in
  easy 1146.
- **Should the traps be stronger?** Each of these meets the rules below. Rejecting them would change
  what the seeds make, so under rule 8 it would need a version mark at the foot of the page.
  - In about a third of medium and hard puzzles, a pupil who lets a ship collect on the day of the
    drop still gets the right arrival day (medium 997).
  - In a fifth of all puzzles, the tempting ship's quickest way home is back through the start
    (hard 12).
  - In a ninth of medium puzzles, the answer uses only days that are already filled in (medium 986).
- **Is A4 the only paper?** On US Letter, Chromium prints each page on two, and cuts through the
  answer boxes. Letter would need a layout of its own, or a page that shrinks to fit.
- **Do the pages need more room?** On about 5% of charts two arrowheads overlap (medium 599), though
  the boats still show the directions. In about 1 key in 250, a line of the diary that names several
  ships shrinks to around 6 points (hard 1290).

## Rules that must always hold
1. The key's delivery works: every ship is where its timetable says, and a letter is collected only
   on a day after it was dropped off.
2. No pupil can get the letter home earlier than the key says.
3. No pupil can get it home on the same day in another way.
4. The answer begins by going the wrong way, or by letting the first ship leave.
5. Always taking the next ship never solves the puzzle.
6. The sheet has all that a pupil needs to find the key's answer, and doesn't give it away.
7. The key accounts for every day, including the waits in barrels.
8. A level and a seed make the same puzzle in every version, so that a lost key can be reprinted.

## Other rules
- The letter is posted on day 0, and the ships sail from day 1.
- It may stay aboard past any number of islands, and into a ship's next voyage. It's home on the
  day that a ship drops it off there.
- A ship calls at one island a day at most. If two ships call on one day, either is "the next ship".
- Every ship has a different cycle, and every island has a ship.
- The answer uses no ship twice, and needs some ship's second or later voyage.
- There's always a tempting ship that leaves the start toward home, no more than two days after the
  answer's first ship. It can get the letter home, though later.
- In a medium or hard puzzle, another ship calls on the very day of one drop, and can't collect.
- If the tempting ship takes more than twice the level's last day, the key says only that the letter
  still isn't home by then.
- The diary names the other ships that call while the letter waits, or as it's dropped off on the
  way, but not those that call on a day when it's collected.
- The seed chooses the twist. The sheet always has five answer columns, and timetables that run at
  least to the level's last day, so that neither hints at the answer.
- Files of the same name are replaced. The exit code is 2 for a wrong command line, and 1 if a file
  can't be saved.
- Each page is saved whole, the sheet first. A run that's killed, or whose output pipe is closed,
  may leave a sheet without its key. Running it again with that level and seed saves both.
