import ./fixtures { leg, row_of_islands, ship }

fn puzzle_of(voyages: [Str]) -> Puzzle {
  Puzzle(row_of_islands(), voyages.map(days => ship(days)), 12)
}

test "a puzzle may begin by letting the first ship leave" {
  puzzle = puzzle_of(["0.....2", "..02"])
  expect puzzle.answer == [leg(1, (0, 3), (2, 4))] and puzzle.arrival_day() == 4
}

test "a puzzle may begin by going the wrong way, if it lets a later ship leave" {
  puzzle = puzzle_of(["03......", "..3....1", "...32..."])
  expect puzzle.answer == [leg(0, (0, 1), (3, 2)), leg(2, (3, 4), (2, 5))]
}

test "going the wrong way isn't enough if the next ship is always right" {
  expect puzzle_of(["03......", "...32..."]) fails Flaw.next_ship_wins
}

test "a ship that calls on the day of the drop wasn't let go, since it couldn't collect" {
  expect puzzle_of(["03......", ".3.....1", "...32..."]) fails Flaw.next_ship_wins
}

test "of two ships that call on one day, either is the next ship" {
  expect puzzle_of(["0.....2", "0..2..."]) fails Flaw.next_ship_wins
}

test "taking the first ship toward home is too obvious a start" {
  expect puzzle_of(["01......", "..1....3", "...12..."]) fails Flaw.obvious_start
}

test "a ship that only passes a far island, or only gets there later, isn't the wrong way" {
  expect puzzle_of(["031......", "...1....0", "....12..."]) fails Flaw.obvious_start
  expect puzzle_of(["013......", "...3....0", "....32..."]) fails Flaw.obvious_start
}

test "a puzzle has exactly one answer" {
  expect puzzle_of(["0.....2", "..02", ".0.2"]) fails Flaw.several_answers
  expect puzzle_of(["01", "03"]) fails Flaw.undeliverable
}

test "the same ships with a choice of barrels are two answers" {
  expect puzzle_of(["0........2", ".013......", "....132..."]) fails Flaw.several_answers
}
