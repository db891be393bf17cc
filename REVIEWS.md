# Reviews

## 2027-01-09, at 66e1ba9

No bug found.

### For the owner to decide

1. **A heading that ends in a colon is read as a pupil, and a right answer can be marked broken with
   no error.** The line does fit the rule for a pupil with no legs. But NOTES.md allows only that the
   lines under a mistyped heading may be reported with it, and here nothing is reported.

       Puzzle 25, easy
       Ana: T 4 F 5, K 6 C 8
       Puzzle 56, easy:
       Bo: L 4 I 7, T 12 G 15

   Without that colon, Bo is right. With it, the exit code is 0, three pupils are counted, and the
   report has:

       Puzzle 56, easy: unfinished at Dolphin Rock.
       Bo: broken in leg 1.
         Lantern isn't at Dolphin Rock on day 4.

   It's an easy slip, since every other line has a colon, and so do the report's own headings. It's
   seldom silent, since the puzzle above has to have every initial that's typed: that was so for 3 of
   the 100 answers that I tried. Should a name that reads as a heading be refused?
2. **`--level easy --seed 25 --hint 2` fills in one column, where the ticket asks for two.** It exits
   0, names the sheet `hint2`, and warns on standard error. So do 99 of the easy seeds from 0 to 199.
   This is the open question in NOTES.md: the second column would be the whole answer.
3. **Two class files that each have a byte-order mark can't be joined.** After `cat a.txt b.txt`,
   the second file's heading is refused with `expected a heading like "Puzzle 25, easy"`, though it
   looks just like one. Nobody is marked wrongly, but a teacher can't see what to mend.

### What I tried

- **Puzzles.** 4,500 with random seeds, 1,500 at each level, solved from their sheets by
  test/pupil.py's checks. All matched their keys, and none took much over a second.
- **Pages.** In those 4,500, every diary line fits its row and every note fits the page, by Arial's
  widths, and no boat crowds another, an arrowhead or an island. test/printer.py passed on 66 puzzles.
  There's no Georgia here, so I put the wide DejaVu Serif in its place for 7 puzzles, and every word
  still fitted. I looked at two hinted sheets and their keys.
- **Hints.** test/hinted.py passed on 301 puzzles, with both hints and both papers.
- **Marking.** test/teacher.py passed on 18,000 routes for 180 puzzles, which take 29 seconds to mark.
  By hand: days 0, 999 and 1000, staying aboard at home, legs of no days, the largest seed, no-break
  spaces, odd names, mistyped headings, bare carriage returns, UTF-16 and Latin-1, a folder or a pipe
  as the file, and a report fed back in.
- **Saving.** Odd and repeated options, a linked folder, a link or a folder in the key's place, a file
  in the folder's place, and eight runs at once into one folder.

## 2027-01-09, at ed6014f

No bug found. This review looked where the one above didn't, and its three cases are still open.

### For the owner to decide

1. **A heading with its first pupil on the same line is read as one pupil's name.** It's another way
   into case 1 above, and refusing only names that read as whole headings wouldn't catch it.

       Puzzle 25, easy
       Ana: T 4 F 5
       Puzzle 56, easy Bo: L 4 I 7, T 12 G 15

   Bo's route is puzzle 56's answer. The exit code is 0, and the report has
   `Puzzle 56, easy Bo: broken in leg 1.` Should a name that begins with a heading be refused?
2. **A report that can't be written exits 101, which NOTES.md doesn't list.** With
   `--mark class.txt > /dev/full`, it says `The program couldn't write its standard output.` A page
   that meets a full disk exits 1. Nothing is lost without warning.

### What I tried

- **Every seed from 0 to 9,999, at each level.** All 30,000 puzzles were solved from their sheets by
  test/pupil.py's checks, and matched their keys. No two have the same chart, and the slowest took
  1.5 seconds. Only easy 2687's key says that the letter "still isn't there", and that's true.
- **Lines over words.** In those charts, no track crosses another's boat's initial or arrowhead, the
  words on a banner, or the frame. The nearest to an initial is in easy 3483, about 2 mm from its
  middle.
- **The widest words.** Chromium measured all 63,116 different diary lines and 902 lines of notes, and
  all fit. The tightest is in medium 3077, with 1 mm to spare. All 288 islands' names fit their
  coasts, in Liberation Serif and in DejaVu Serif. There's still no Georgia here.
- **The 20 tightest puzzles** from those searches passed test/printer.py's checks, with `--hint 2`,
  on both papers. I looked at one sheet and one key.
- **Older versions.** I built two, and compared 2,100 puzzles. Their islands and timetables are the
  same as at ea3fe50, the first version. Their A4 pages are the same, byte for byte, as at 3d007ac,
  before hints.
- **The key against the marking.** In those 2,100, the day that the key gives for the tempting ship
  agrees with the loss that `--mark` reports for taking it.
- **Large classes.** 30 routes of 155 legs take 1 second, 3,000 copies of one heading and route take
  2, and 300 pupils with a hard puzzle each take 23.
- **Odd files.** Two joined with no line break, other kinds of line break, quoted lines, names like
  `Smith, Ana` and `Puzzle 25`, signs and wide digits, a NUL, too large a seed, and links to the file.
- **Saving.** A full disk, and a kill, as each page replaced an older one. No page was cut short, and
  the next run removed the hidden file that a kill left. Also folder names that are empty, aren't
  UTF-8, begin with a dash or go through `..`, and seeds that differ only in their high or low bits.
