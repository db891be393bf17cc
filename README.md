# Letters by Passing Ships

Makes timetable puzzles for a class. A letter lies in a mail barrel on an island, and ships that
repeat their voyages on different cycles can carry it from barrel to barrel. How soon can it get
home? The quickest delivery always begins by going the wrong way, or by letting the first ship leave.

Each puzzle is two pages in SVG, to print from a browser on A4 or US Letter. The **sheet** has the
chart, the timetables and room for the answer. The **key** follows the letter day by day, marks its
route on the chart and the timetables, and says how late the tempting ship would be.

## Running it

    stet build
    tmp/main puzzles                          # a new medium puzzle, saved in the folder puzzles
    tmp/main --level hard --seed 12 puzzles   # hard-12-sheet.svg and hard-12-key.svg
    tmp/main --paper letter puzzles           # for US Letter, where the default is a4

It prints the names of the two files. The level and the seed are also at the foot of each page, and
always make the same puzzle, on either paper. That usually takes less than a second.

Print the pages at full size. They ask the browser for their paper and for no margins, and keep
their words at least 6 mm from the edge.

| Level | Islands | Ships | Ships in the answer | Home by day | Voyages filled in on the sheet |
|-|-|-|-|-|-|
| easy | 6 | 4 | 2 or 3 | 18 | all |
| medium | 8 | 5 | 3 | 24 | the first two |
| hard | 9 | 6 | 4 | 28 | the first |

## Giving a head start

    tmp/main --seed 599 --hint 2 puzzles   # medium-599-hint2-sheet.svg and medium-599-key.svg

`--hint 1` or `--hint 2` fills in that many columns of "Your route" with the key's first legs. That
sheet is saved in place of the plain one, under its own name, so both kinds can share a folder. It
has the same puzzle and the same foot, so one key and one heading mark both. When you mark it, type
the filled columns along with the pupil's.

A hint never fills in the whole answer. About half of the easy answers have only two legs, and if
your seed makes one of those, `--hint 2` fills in just the first and tells you so. With no seed, it
picks a puzzle that has a third.

## Marking a class

    tmp/main --mark class.txt

This prints a report and saves nothing. It takes no folder, level, seed, paper or hint. The file has
a heading, copied from the sheet's foot, and then a line for each pupil. It may have several
headings, and a heading may end in one colon. Byte-order marks are ignored wherever they are, so
files that end in a line break can be joined and marked as one.

    Puzzle 1290, hard
    Ana: Otter 3 Iguana Head 5, Thistle 7 Bramble 11, K 16 G 18, W 20 C 24
    Ben: N 1 D 4, T 13 B 20, K 21 G 23, W 30 C 34
    Cy: O 3 I 5, T 7 B 11, K 11 G 13, W 20 C 24
    Eli:

Each leg is a column of the sheet: ship, day collected, island, day dropped off. Give a ship or an
island by its name, first word or initial, and a day from 0 to 999. Capitals and extra spaces don't
matter. If a pupil has used a column for every stop, type it as it is, and the letter stays aboard.

    Puzzle 1290, hard: home on day 24.
    Ana: right.
    Ben: late by 10 days.
      Taking Nightjar on day 1 loses 10 days.
    Cy: broken in leg 3.
      Kingfisher can't collect it until after day 11.
    Eli: unfinished at Eider Reef.
    4 marked: 1 right, 1 late, 1 unfinished, 1 broken.

A route is followed as far as its first mistake, which makes it *broken*. One with no mistake is
*right*, *late*, or *unfinished* if it doesn't end at home. A collection or a drop *loses* the days
by which it puts back the earliest arrival that's still possible.

If a line can't be understood, nobody is marked, and each such line is listed with what's wrong.
That goes for any line that begins with the word `Puzzle` and isn't a heading, so no pupil's name
can begin with that word.

A heading with a colon, in which `Puzzle` itself is misspelt, can't be told from a pupil with no
legs. So `Puzle 56, easy:` is marked as a pupil, and those under it are marked against the puzzle
above. Check that the report has a "home on day" line for each of your headings.

## What's proved

Every puzzle is solved and checked before it's drawn, and one that fails is thrown away. It's proved
that these hold for any puzzle that passes (src/puzzles.stet and src/delivery.stet):

- The answer gets the letter home. Each ship is where its repeating voyage puts it, and collects the
  letter where it was left, on a later day.
- No other delivery gets it home earlier, or on the same day.
- Always taking the next ship is slower, wherever the letter gets off.
- The answer lets the first ship leave, or else goes the wrong way: its first ship's next island,
  and the one where that ship leaves the letter, are both at least 15 mm farther from home than the
  start is.

The search also checks each fleet that it tries, and goes on until one has no faults. It's proved
that any puzzle that it returns meets these standards (src/maker.stet and src/standards.stet):

- It has the numbers of islands and ships, the ships in the answer and the last day that
  src/levels.stet gives its level. The sheet has more answer columns than any answer needs.
- Every ship has a different cycle, and every island has a ship.
- The answer uses no ship twice, and boards some ship on its second or a later voyage.
- In a medium or hard puzzle, one drop on the way is at an island where another ship calls that very
  day.
- A ship other than the answer's first leaves the start for an island at least 15 mm nearer to home,
  no more than two days after the answer's first ship does.

These are proved of the timetables and of the key's diary. Putting them into words and drawing them
are only tested. So are using the level's last day, and which days the sheet leaves blank.

- A timetable has every call that its ship makes up to the last day, and no call that it doesn't
  make (src/timetables.stet).
- The diary has the right event for each day from the posting to the arrival: which barrel the
  letter waits in, which ship collects it, carries it or drops it off, and where (src/diary.stet).

It's also proved that the size chosen for a diary entry is at least 7 points
(src/diary_picture.stet). That
it's drawn at that size, with all its words and inside its row, is only tested.

These are proved of marking (src/marking.stet). Reading the class's file, finding the puzzle for a
heading and wording the report are only tested.

- A route is broken exactly when it breaks a rule, and in the first leg that does.
- Any other route is right exactly when it's the key's delivery, with or without its stops aboard.
  The key's own legs are never marked anything else.
- A route that's late by N days gets home N days after the key's, and its losses add up to N.
  An unfinished one ends at the island that's named, which isn't home.
- The earliest arrival that's found from a barrel, or from aboard a ship, can be made and can't be
  beaten (src/arrivals.stet). That one is always found, and that each loss is put down to the right
  collection or drop, are only tested.

It's also proved that marking does nothing to files but read them (src/main.stet).

These are proved of hints. That the chosen legs reach the sheet, in the right words and boxes, is
only tested.

- The legs that are chosen are exactly how the answer begins. There are as many as were asked for,
  or all but the last if the answer has no more than that (src/hints.stet).
- No leg that's given to the sheet ends at home (src/sheet.stet).
- A seed that you give is never swapped for another number (src/main.stet). That it makes the same
  puzzle with a hint as without is only tested.
- With no seed, the puzzle that's chosen has an answer that's longer than the hint (src/main.stet).

The limits in package.stet also stop the build if the code that draws the sheet calls the solver.
That the sheet shows nothing of the answer but the hint is only tested.

## What's only tested

test/pupil.py, which needs Python 3, reads 81 puzzles' sheets on both papers, solves them in its own
way, and compares the keys with what it finds. It looks again for the rules and standards above, and
it shows:

- That the pages show that puzzle and that answer, and that the levels match the table above.
- That the sheet has the printed rules, five answer columns, and timetables that run to the level's
  last day with the right voyages filled in. It has no other words, and no route is marked.
- That the pages are the chosen paper's size, with the same words on either, and that the sheet's
  chart is at full size, which the proofs' 15 mm relies on.
- That the chart's tracks, arrows and boats go the timetables' way, in their ships' colors.
- That no chart, timetable, answer box or day of the diary covers another or runs off the page, and
  that each line of prose begins on the page and clear of them.
- That the tempting ship can get the letter home, and that the key says truly how late.

test/hinted.py solves 26 puzzles from their plain sheets, and makes each with both hints, on both
papers. It shows:

- That each filled box has the right ship, day or island, in the timetables' type.
- That the rest of the sheet, and all of the key, are just as they are without a hint.

test/printer.py opens 12 puzzles' pages and 3 hinted sheets in Chromium, on both papers. It's
skipped, with a message, where there's no Chromium. It shows:

- That each page prints on one sheet, at full size.
- That every word is at least 6 mm from the paper's edge, fits its own box, and runs into no other
  word or border.
- That every word shows against what's behind it, with nothing drawn over it, and is at least
  5 points, or 7 in the diary.

test/teacher.py makes up 3,000 routes for 30 puzzles, some of them running to day 999. It marks them
in its own way from the printed sheets, and compares the whole report. It shows:

- That marking uses the puzzle that was printed, and reads each ship and island as it was meant.
- That each mistake is named rightly, and each loss has the right move and number of days.
- That the report has the right words, order and tally.

These are only tested too:

- Which lines of a class's file are refused, and what's said about them. That no pupil's name begins
  with the word `Puzzle` is checked on every line, by the name's type (src/class_file.stet).
- That byte-order marks change nothing that's read or refused, wherever they are and however many.
- That no arrowhead touches another, or another track's line, on charts that are made to be crowded.
- That a diary entry fits its row however many ships it names, and that the longest diary has room
  for three entries of two lines in each column. None of 19,500 puzzles had more than one.
- That a level and a seed always make the same puzzle. test/reprint.py compares 64 of them, on both
  papers, with what earlier versions made. A change that fails it would spoil the sheets that are
  already printed.
- That the search finds a puzzle at all. It tries new charts until it does, and it did for over
  10,000 seeds at each level. Both twists turn up.
- The command line, a fresh seed for each run, saving the files, and the exit codes.

Words are measured with the fonts of the machine that runs the tests, so far the Liberation ones.
They're as wide as Arial and Times New Roman, but Georgia, which the headings and the islands' names
use where it's installed, hasn't been measured. The rest of the pages' look was only checked by eye.
