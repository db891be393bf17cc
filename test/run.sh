#!/bin/sh
# Runs the built program, $PROGRAM, in an empty folder.
set -eu

"$PROGRAM" --help | grep -q -- --level
"$PROGRAM" --help | grep -q -- '--mark FILE'
"$PROGRAM" --help | grep -q -- '--hint N'

# A puzzle with a random seed can be made again from the seed in its name.
"$PROGRAM" first > saved
seed=$(sed -n 's/^medium-\([0-9]*\)-sheet.svg$/\1/p' saved)
"$PROGRAM" --seed "$seed" again > /dev/null
diff -r first again

# Without a seed, it's a new puzzle. Three runs all draw the same one once in a trillion tries.
for run in 1 2 3; do "$PROGRAM" --level easy new; done > saved
[ "$(sort -u saved | wc -l)" -gt 2 ]

"$PROGRAM" --level hard --seed 9223372036854775807 . > /dev/null
grep -q '</svg>' hard-9223372036854775807-sheet.svg
