import ./fixtures { row_of_islands, ship }

test "the notes explain a wait for a later ship" {
  puzzle = Puzzle(row_of_islands(), [ship("0.....2", "Lark"), ship("..02", "Otter")], 12)
  expect twist(puzzle)
    == "Let the first ship leave. The letter stays in its barrel until Otter calls on day 3."
  expect trap(puzzle)
    == "Lark sets off toward home on day 1, but a letter that sails then gets there on day 7 at the earliest."
}

test "the notes explain going the wrong way, and a trap that leads nowhere in time" {
  fleet = [
    ship("03......"),
    ship("..3.........1"),
    ship("...32..."),
    ship(".0.1" + ".".repeat(30), "Lark"),
  ]
  puzzle = Puzzle(row_of_islands(), fleet, 6)
  expect twist(puzzle)
    == "Go the wrong way. Petrel takes the letter to Dune Head, which is farther from home than where it began."
  expect trap(puzzle)
    == "Lark sets off toward home on day 2, but a letter that sails then still isn't there on day 12."
}

expect wrap("one two three four", 7) == ["one two", "three", "four"]
