import ./fixtures { row_of_islands, ship }
import ./maker

test "the notes explain a wait for a later ship" {
  puzzle = Puzzle(row_of_islands(), [ship("0.....2", "Lark"), ship("..02", "Otter")], 12)
  expect twist(puzzle)
    == "Let the first ship leave. The letter stays in its barrel until Otter calls on day 3."
  expect trap(puzzle)
    == "Lark sets off toward home on day 1, but a letter that sails then gets there on day 7 at the earliest."
}

test "the notes explain going the wrong way, and a trap that leads nowhere in time" {
  fleet = [
    ship("03......"),
    ship("..3.........1"),
    ship("...32..."),
    ship(".0.1" + ".".repeat(30), "Lark"),
  ]
  puzzle = Puzzle(row_of_islands(), fleet, 6)
  expect twist(puzzle)
    == "Go the wrong way. Petrel takes the letter to Dune Head, which is farther from home than where it began."
  expect trap(puzzle)
    == "Lark sets off toward home on day 2, but a letter that sails then still isn't there on day 12."
}

// Kingfisher's best is day 37, and an easy puzzle's last day is 18.
test "a trap's day isn't given if it's more than twice the last day" {
  expect trap(maker.make(:easy, 2687))
    == "Kingfisher sets off toward home on day 2, but a letter that sails then still isn't there on day 36."
}

test "a trap's day is given if it's just twice the last day" {
  fleet = [ship("0......2", "Lark"), ship("..02", "Otter")]
  expect trap(Puzzle(row_of_islands(), fleet, 4))
    == "Lark sets off toward home on day 1, but a letter that sails then gets there on day 8 at the earliest."
}

test "a trap that leads nowhere but back to the start is still explained" {
  fleet = [ship("01......", "Lark"), ship("..02", "Otter")]
  expect trap(Puzzle(row_of_islands(), fleet, 4))
    == "Lark sets off toward home on day 1, but a letter that sails then still isn't there on day 8."
}
