#!/bin/sh
# Runs the built program, $PROGRAM, in an empty folder.
set -eu

"$PROGRAM" --help | grep -q -- --level
"$PROGRAM" --help | grep -q -- '--mark FILE'
"$PROGRAM" --help | grep -q -- '--hint N'

# A puzzle with a random seed can be made again from the seed in its name.
"$PROGRAM" first > saved
seed=$(sed -n 's/^medium-\([0-9]*\)-sheet.svg$/\1/p' saved)
"$PROGRAM" --seed "$seed" again > /dev/null
diff -r first again

# So can a hinted one, and its answer is never too short for the hint, which would be reported.
for run in 1 2 3 4 5 6; do
  "$PROGRAM" --level easy --hint 2 hinted > saved 2>> errors
  seed=$(sed -n 's/^easy-\([0-9]*\)-hint2-sheet.svg$/\1/p' saved)
  "$PROGRAM" --level easy --seed "$seed" --hint 2 hinted-again > /dev/null
done
diff -r hinted hinted-again
[ ! -s errors ]

# Without a seed, it's a new puzzle. Three runs all draw the same one once in a trillion tries.
for run in 1 2 3; do "$PROGRAM" --level easy new; done > saved
[ "$(sort -u saved | wc -l)" -gt 2 ]

# The largest seed makes a puzzle too.
"$PROGRAM" --level hard --seed 9223372036854775807 . > /dev/null
grep -q '</svg>' hard-9223372036854775807-sheet.svg

# Output that can't be written is reported, with its own exit code.
if [ -c /dev/full ]; then
  echo 'Puzzle 25, easy' > class.txt
  for options in '--mark class.txt' '--level easy --seed 25 full'; do
    code=0
    "$PROGRAM" $options > /dev/full 2> errors || code=$?
    [ "$code" -eq 101 ]
    grep -q "couldn't write its standard output" errors
  done
fi
