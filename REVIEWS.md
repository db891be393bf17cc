# Reviews

## 2027-01-09, at 66e1ba9

No bug found.

### For the owner to decide

1. **A heading that ends in a colon is read as a pupil, and a right answer can be marked broken with
   no error.** The line does fit the rule for a pupil with no legs. But NOTES.md allows only that the
   lines under a mistyped heading may be reported with it, and here nothing is reported.

       Puzzle 25, easy
       Ana: T 4 F 5, K 6 C 8
       Puzzle 56, easy:
       Bo: L 4 I 7, T 12 G 15

   Without that colon, Bo is right. With it, the exit code is 0, three pupils are counted, and the
   report has:

       Puzzle 56, easy: unfinished at Dolphin Rock.
       Bo: broken in leg 1.
         Lantern isn't at Dolphin Rock on day 4.

   It's an easy slip, since every other line has a colon, and so do the report's own headings. It's
   seldom silent, since the puzzle above has to have every initial that's typed: that was so for 3 of
   the 100 answers that I tried. Should a name that reads as a heading be refused?
2. **`--level easy --seed 25 --hint 2` fills in one column, where the ticket asks for two.** It exits
   0, names the sheet `hint2`, and warns on standard error. So do 99 of the easy seeds from 0 to 199.
   This is the open question in NOTES.md: the second column would be the whole answer.
3. **Two class files that each have a byte-order mark can't be joined.** After `cat a.txt b.txt`,
   the second file's heading is refused with `expected a heading like "Puzzle 25, easy"`, though it
   looks just like one. Nobody is marked wrongly, but a teacher can't see what to mend.

### What I tried

- **Puzzles.** 4,500 with random seeds, 1,500 at each level, solved from their sheets by
  test/pupil.py's checks. All matched their keys, and none took much over a second.
- **Pages.** In those 4,500, every diary line fits its row and every note fits the page, by Arial's
  widths, and no boat crowds another, an arrowhead or an island. test/printer.py passed on 66 puzzles.
  There's no Georgia here, so I put the wide DejaVu Serif in its place for 7 puzzles, and every word
  still fitted. I looked at two hinted sheets and their keys.
- **Hints.** test/hinted.py passed on 301 puzzles, with both hints and both papers.
- **Marking.** test/teacher.py passed on 18,000 routes for 180 puzzles, which take 29 seconds to mark.
  By hand: days 0, 999 and 1000, staying aboard at home, legs of no days, the largest seed, no-break
  spaces, odd names, mistyped headings, bare carriage returns, UTF-16 and Latin-1, a folder or a pipe
  as the file, and a report fed back in.
- **Saving.** Odd and repeated options, a linked folder, a link or a folder in the key's place, a file
  in the folder's place, and eight runs at once into one folder.
