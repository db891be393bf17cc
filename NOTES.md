# Notes

## Rules that must always hold
1. The key's delivery works: every ship is where its timetable says, and a letter is collected only
   on a day after it was dropped off.
2. No pupil can get the letter home earlier than the key says.
3. No pupil can get it home on the same day in another way.
4. The answer begins by going the wrong way, or by letting the first ship leave.
5. Always taking the next ship never solves the puzzle.
6. The sheet has all that a pupil needs to find the key's answer, and doesn't give it away.
7. The key accounts for every day, including the waits in barrels.
8. A level and a seed make the same puzzle in every version and on either paper, so that a lost key
   can be reprinted.
9. Every word on a page can be read whole when it's printed.
10. Each page prints on one sheet of the chosen paper.
11. Only the key's delivery is marked right, and a route is marked broken exactly when it breaks one
    of the rules for following a route.
12. A late pupil's losses add up to exactly how late the letter is.
13. Marking uses the very puzzle that was printed for that level and seed, and saves nothing.
14. What a hint fills in is exactly how the key's delivery begins.
15. A hinted sheet has the same puzzle as the plain one, so one key and one heading mark both.
16. Without `--hint`, no page shows any sign of hints.
17. A line that begins with the word `Puzzle` is a heading or a bad line, and never a pupil.
18. Byte-order marks change nothing in a report, in a complaint or in the exit code.

## Other rules
- The letter is posted on day 0, and the ships sail from day 1.
- It may stay aboard past any number of islands, and into a ship's next voyage. It's home on the
  day that a ship drops it off there.
- A ship calls at one island a day at most. If two ships call on one day, either is "the next ship".
- The answer's ships, barrels and days are all unique. Two deliveries by the same ships count as two
  if they change at different islands or on different days.
- "Always taking the next ship" may get off anywhere. So every answer lets some ship go by, even one
  that begins by going the wrong way.
- "The wrong way" means that the first ship's next island, and the island where it leaves the
  letter, are both at least 15 mm farther from home than the start, in a straight line on the
  sheet's chart. That holds even where the ship heads mostly sideways.
- Every ship has a different cycle, and every island has a ship.
- The answer uses no ship twice, and needs some ship's second or later voyage.
- There's always a tempting ship that leaves the start toward home, no more than two days after the
  answer's first ship. It can get the letter home, though later.
- In a medium or hard puzzle, another ship calls on the very day of one drop, and can't collect.
- The traps needn't bite. A pupil who breaks the same-day rule may still get the right day, the
  tempting ship's best way home may be back through the start, and the answer may use no blank cell.
  Stronger traps would break rule 8, and the pages have no version mark.
- If the tempting ship takes more than twice the level's last day, the key says only that the letter
  still isn't home by then.
- The diary names the other ships that call while the letter waits, or as it's dropped off on the
  way, but not those that call on a day when it's collected.
- The seed chooses the twist. The sheet always has five answer columns, and timetables that run at
  least to the level's last day, so that neither hints at the answer.
- A hint never fills in the answer's last leg. With no seed, the puzzle is drawn from those whose
  answers are longer than the hint, so all N columns are filled.
- Where the answer has two legs, `--hint 2` fills in one, keeps the `hint2` name, says so on
  standard error, and exits 0.
- A hinted run leaves alone any plain sheet, or sheet with the other hint, that's in the folder.
- Letter pages have the same words and file names as A4 ones, and the same size of chart.
- Every word is at least 6 mm from the paper's edge, fits its own box, and shows against what's
  behind it.
- No two arrowheads overlap, on the sheet or the key, and no track runs through another's arrowhead.
- No diary entry is under 7 points. A long one keeps all its words, and takes more than one line.
- Files of the same name are replaced. The exit code is 2 for a wrong command line, and 1 if a file
  can't be saved or read, or a class's file has a bad line.
- If standard output can't be written, as on a full disk, the program says so and exits 101. A pipe
  that its reader has closed ends it quietly, with 141.
- Each page is saved whole, the sheet first. A run that's killed, or whose output pipe is closed,
  may leave a sheet without its key. Running it again with that level and seed saves both.
- A pupil's route is followed a collection or a drop at a time, up to its first mistake. Each is
  checked for a letter that's already home, then a day that's too soon, then a ship that's elsewhere.
- Where a leg has the same ship as the one before, and begins on the day that that one ends, the
  letter stays aboard, even at home. That stop is checked like a drop, but loses nothing: days lost
  by staying aboard are put down to the drop that follows.
- A loss is measured against the earliest arrival that's still possible, even one after day 999.
  Numbers in the report have no commas.
- A line begins with the word `Puzzle` if, after any spaces, it has that in any capitals, and no
  letter of any alphabet straight after it. So `PUZZLE56:` is a bad line, and `Puzzler:` is a pupil.
- A pupil's name is all that comes before the line's first colon, and can't be blank. It's printed
  with its own capitals and single spaces. Two pupils may have the same name.
- A day over 999, or a comma with no leg on one side, makes a line bad. Each bad line is reported
  once, with the first thing that's wrong with it.
- A mistyped heading counts as no heading. The lines under it are checked against the puzzle above,
  and may be reported along with it.
- A class's file is UTF-8. Any other can't be read.
