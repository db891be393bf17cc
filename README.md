# Letters by Passing Ships

Makes timetable puzzles for a class. A letter lies in a mail barrel on an island, and ships that
repeat their voyages on different cycles can carry it from barrel to barrel. How soon can it get
home? The quickest delivery always begins by going the wrong way, or by letting the first ship leave.

Each puzzle is two A4 pages in SVG, to print from a browser. The **sheet** has the chart, the
timetables and room for the answer. The **key** follows the letter day by day, marks its route on
the chart and the timetables, and says how late the tempting ship would be.

## Running it

    stet build
    tmp/main puzzles                          # a new medium puzzle, saved in the folder puzzles
    tmp/main --level hard --seed 12 puzzles   # hard-12-sheet.svg and hard-12-key.svg

It prints the names of the two files. The level and the seed are also at the foot of each page, and
always make the same puzzle. That usually takes less than a second.

| Level | Islands | Ships | Ships in the answer | Home by day | Voyages filled in on the sheet |
|-|-|-|-|-|-|
| easy | 6 | 4 | 2 or 3 | 18 | all |
| medium | 8 | 5 | 3 | 24 | the first two |
| hard | 9 | 6 | 4 | 28 | the first |

## What's proved

Every puzzle is solved and checked before it's drawn, and one that fails is thrown away. It's proved
that these hold for any puzzle that passes (src/puzzles.stet and src/delivery.stet):

- The answer gets the letter home. Each ship is where its repeating voyage puts it, and collects the
  letter where it was left, on a later day.
- No other delivery gets it home earlier, or on the same day.
- Always taking the next ship is slower, wherever the letter gets off.
- The answer lets the first ship leave, or else passes the test for going the wrong way. That test,
  which measures distances on the chart, is only tested.
- The diary has an entry for each day from the posting to the arrival. What they say is only tested.

## What's only tested

- That the pages show that puzzle and that answer, and the key's note on the tempting ship.
  test/pupil.py, which needs Python 3, reads 75 sheets, solves them in its own way, and compares
  the keys with what it finds.
- That the search finds a puzzle at all, and one of the level's size. It tries new charts until it
  does, and it did for seeds 0 to 499 at each level.

The look of the pages was only checked by eye.
