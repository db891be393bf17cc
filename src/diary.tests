import ./fixtures { row_of_islands, ship }

test "the diary has every day, and names the ships that don't take the letter" {
  fleet = [
    ship(".0.3........", "Kestrel"),
    ship("...3.3.....1", "Lark"),
    ship("......31.2..", "Otter"),
  ]

  puzzle = Puzzle(row_of_islands(), fleet, 12)
  events = of(puzzle)
  expect List.filled_by(events.size, day => events[day].describe(puzzle, day)) == [
    "Posted in the barrel at Auk Rock.",
    "Waits in the barrel at Auk Rock.",
    "Kestrel collects it from Auk Rock.",
    "At sea aboard Kestrel.",
    "Kestrel drops it off at Dune Head. Just misses Lark.",
    "Waits in the barrel at Dune Head.",
    "Waits in the barrel at Dune Head. Lets Lark go.",
    "Otter collects it from Dune Head.",
    "Stays aboard Otter at Beacon Cay.",
    "At sea aboard Otter.",
    "Otter brings it home to Coral Isle!",
  ]
}
