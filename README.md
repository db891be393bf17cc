# Letters by Passing Ships

This program makes timetable puzzles for a class, and marks the pupils' answers. In each puzzle, a
letter lies in a mail barrel on an island, and ships that repeat their voyages on different cycles
can carry it from barrel to barrel. How soon can it get home? The quickest delivery always begins by
going the wrong way, or by letting the first ship leave.

A puzzle is two pages in SVG, which you print from a browser. The **sheet** has the chart, the
timetables and room for the answer. The **key** follows the letter day by day, marks its route on
the chart and the timetables, and says how late the tempting ship would be.

## Making a puzzle

Run these commands in the project's folder. The first builds the program, and the second saves a new
medium puzzle in the folder `puzzles` and prints the names of its two files.

    stet build
    tmp/main puzzles

You can choose the level, the seed that numbers the puzzle, and US Letter paper in place of A4. This
saves `hard-12-sheet.svg` and `hard-12-key.svg`.

    tmp/main --level hard --seed 12 --paper letter puzzles

The level and the seed are at the foot of each page. They always make the same puzzle, on either
paper, so you can make a lost key again.

| Level | Islands | Ships | Ships in the answer | Home by day | Voyages filled in on the sheet |
|-|-|-|-|-|-|
| easy | 6 | 4 | 2 or 3 | 18 | all |
| medium | 8 | 5 | 3 | 24 | the first two |
| hard | 9 | 6 | 4 | 28 | the first |

Print the pages at full size. They ask the browser for their paper and for no margins, and keep
their words at least 6 mm from the edge. The headings and the islands' names use Georgia where it's
installed, and that font hasn't been measured, so look over your first printout.

## Giving a head start

`--hint 1` or `--hint 2` fills in that many columns of "Your route" with the key's first legs. This
saves `medium-599-hint2-sheet.svg` and `medium-599-key.svg`.

    tmp/main --seed 599 --hint 2 puzzles

The hinted sheet is saved in place of the plain one, under its own name, so both kinds can share a
folder. When you mark it, type the filled columns along with the pupil's.

A hint never fills in the answer's last leg. About half of the easy answers have only two legs, and
if your seed makes one of those, `--hint 2` fills in just the first and tells you so. With no seed,
the program picks a puzzle that's long enough for the whole hint.

## Marking a class

Type a file with a heading, copied from the sheet's foot, and then a line for each pupil. These
commands write such a file and mark it.

    cat > class.txt <<END
    Puzzle 1290, hard
    Ana: Otter 3 Iguana Head 5, Thistle 7 Bramble 11, K 16 G 18, W 20 C 24
    Ben: N 1 D 4, T 13 B 20, K 21 G 23, W 30 C 34
    Cy: O 3 I 5, T 7 B 11, K 11 G 13, W 20 C 24
    Eli:
    END
    tmp/main --mark class.txt

`--mark` takes no folder and no other option. It saves nothing, and prints this report.

    Puzzle 1290, hard: home on day 24.
    Ana: right.
    Ben: late by 10 days.
      Taking Nightjar on day 1 loses 10 days.
    Cy: broken in leg 3.
      Kingfisher can't collect it until after day 11.
    Eli: unfinished at Eider Reef.
    4 marked: 1 right, 1 late, 1 unfinished, 1 broken.

Each leg is a column of the sheet: the ship, the day it collects the letter, the island and the day
it drops it off. Give a ship or an island by its name, first word or initial, and a day from 0 to
999. Capitals and extra spaces don't matter. If a pupil has used a column for every stop, type it as
it is, and the letter stays aboard.

A route is followed as far as its first mistake, which makes it *broken*. One with no mistake is
*right*, *late*, or *unfinished* if it doesn't end at home. A collection or a drop *loses* the days
by which it puts back the earliest arrival that's still possible.

A file may have several headings, and a heading may end in one colon. If a line can't be understood,
nobody is marked, and each such line is listed with what's wrong. Two things need your own care.

- **A heading with a colon, in which `Puzzle` is misspelt,** looks like a pupil with no legs. So
  `Puzle 56, easy:` is marked as a pupil, and those under it are marked against the puzzle above.
  Check that the report has a "home on day" line for each of your headings.
- **Files that you join must each end in a line break,** or one's last line runs into the next one's
  first. The byte-order marks that some editors add do no harm.

## What's proved

Every puzzle is solved and checked before it's drawn, and one that fails is thrown away. These
things are proved of every puzzle that passes, and `stet prove` proves them again.

- **The answer** gets the letter home by the rules, and no other delivery is as quick. It begins by
  going the wrong way or letting the first ship leave, and always taking the next ship is slower.
- **The puzzle** has the numbers of islands and ships that src/levels.stet gives its level, and
  meets the other standards in src/standards.stet.
- **The facts behind the pages** are right. A timetable has just the calls that its ship makes, with
  none missing up to the last day, and the key's diary has the right event for each day.
- **A hint's legs** are exactly how the answer begins, and never get the letter home.
- **A route** is marked broken exactly when it breaks a rule. Any other is right exactly when it's
  the key's delivery, and a late one's losses add up to how late it is.
- **An earliest arrival** that's found, for a pupil's route or for the tempting ship, can be made
  and can't be beaten.

## What's only tested

The proofs don't cover the things below. `stet test --scripts` tests them, with scripts that need
Python 3. The one that prints pages is skipped if there's no Chromium.

- **The pages** show those facts in the right words and places, with timetables that run to the
  level's last day, and the sheet gives nothing away but the hint. The scripts solve the saved
  sheets in their own way, and compare the keys and the hints.
- **Each page prints** on one sheet, and every word can be read. That was measured with the
  Liberation fonts, which are as wide as Arial and Times New Roman. The rest of the look was only
  checked by eye.
- **Marking** reads the class's file as it was meant, uses the puzzle that was printed, names the
  right mistake, blames each loss on the right move and puts all that into the right words.
- **The searches** always find a puzzle and an earliest arrival, and a level and a seed make the
  same puzzle as in earlier versions.
- **The command** reads its options, saves its files and gives its exit codes as it should.

NOTES.md has the rules that must always hold, and the finer ones that this page leaves out.
