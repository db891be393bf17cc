# Notes

## Rules that must always hold
1. The key's delivery works: every ship is where its timetable says, and a letter is collected only
   on a day after it was dropped off.
2. No other delivery gets the letter home earlier or on the same day, even by the same ships with a
   change at another island or on another day.
3. The answer begins by going the wrong way, or by letting the first ship leave.
4. Always taking the next ship never solves the puzzle, wherever the letter gets off. So every
   answer lets some ship go by.
5. The sheet has all that a pupil needs to find the key's answer, and shows none of it but a hint.
6. A hint is exactly how the key's delivery begins, and never has its last leg.
7. The key accounts for every day, including the waits in barrels.
8. A level and a seed make the same puzzle in every version, on either paper, with or without a
   hint, and for marking. So a lost key can be reprinted, and one key and one heading mark both the
   plain and the hinted sheets.
9. Each page prints on one sheet of the chosen paper, and every word on it can be read whole: it
   fits its own box, and shows against what's behind it.
10. Only the key's delivery is marked right, and a route is marked broken exactly when it breaks one
    of the rules for following a route.
11. A late pupil's losses add up to exactly how late the letter is.
12. Marking saves nothing.
13. A line that begins with the word `Puzzle` is a heading or a bad line, and never a pupil. That
    means the word in any capitals, after any spaces, with no letter of any alphabet straight after
    it. So `PUZZLE56:` is a bad line, and `Puzzler:` is a pupil.
14. Byte-order marks change nothing in a report, in a complaint or in the exit code.

## Other rules

### The puzzle
- The letter is posted on day 0, and the ships sail from day 1.
- It may stay aboard past any number of islands, and into a ship's next voyage. It's home on the
  day that a ship drops it off there.
- A ship calls at one island a day at most. If two ships call on one day, either is "the next ship".
- "The wrong way" means that the first ship's next island, and the island where it leaves the
  letter, are both at least 15 mm farther from home than the start, in a straight line on the
  sheet's chart. That holds even where the ship heads mostly sideways. The seed chooses the twist.
- No two ships have the same cycle, and every island has a ship.
- The answer uses no ship twice, and needs some ship's second or later voyage, though it may use no
  blank cell of a timetable.
- There's always a tempting ship that leaves the start for an island at least 15 mm nearer to home,
  no more than two days after the answer's first ship. It can get the letter home later, perhaps by
  way of the start.
- In a medium or hard puzzle, another ship calls on the very day of one drop, and can't collect. A
  pupil who takes it anyway may still get the right day.

### The pages
- The sheet always has five answer columns, and timetables that run at least to the level's last
  day, so that neither hints at the answer.
- If the tempting ship takes more than twice the level's last day, the key says only that the letter
  still isn't home by then.
- The diary names the other ships that call while the letter waits, or as it's dropped off on the
  way, but not those that call on a day when it's collected.
- No diary entry is under 7 points. A long one keeps all its words, and takes more than one line.
- No two arrowheads overlap, on the sheet or the key, and no track runs through another's arrowhead.

### Saving and exit codes
- Files of the same name are replaced. The paper changes neither a page's name, its words nor the
  size of its chart.
- Each page is saved whole, the sheet first. A run that's killed, or whose output pipe is closed,
  may leave a sheet without its key. Running it again with that level and seed saves both.
- A `--hint 2` that fills in only one leg keeps the `hint2` name, warns on standard error and
  exits 0.
- The exit code is 2 for a wrong command line, and 1 if a file can't be saved or read, or a class's
  file has a bad line. If standard output can't be written, the program says so and exits 101, but a
  pipe that its reader has closed ends it quietly, with 141.

### Marking
- A class's file is UTF-8. Any other can't be read.
- A pupil's name is all that comes before the line's first colon, and can't be blank. It's printed
  with its own capitals and single spaces. Two pupils may have the same name.
- A comma with no leg on one side makes a line bad. Each bad line is reported once, with the first
  thing that's wrong with it.
- A mistyped heading counts as no heading. The lines under it are checked against the puzzle above,
  and may be reported along with it.
- Each collection and drop is checked for a letter that's already home, then a day that's too soon,
  then a ship that's elsewhere.
- Where a leg has the same ship as the one before, and begins on the day that that one ends, the
  letter stays aboard, even at home. That stop is checked like a drop, but loses nothing: days lost
  by staying aboard are put down to the drop that follows.
- The earliest arrival that a loss is measured against may be after day 999. Numbers in the report
  have no commas.
