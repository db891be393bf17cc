import ./levels { Level }
import ./maker

test "a head start is the answer's first leg, or its first two" {
  puzzle = maker.make(each(Level.all), 4)
  expect head_start(puzzle, 1) == [puzzle.answer[0]]
  expect head_start(puzzle, 2) == [puzzle.answer[0], puzzle.answer[1]]
  expect not is_cut_short(puzzle, 2)
}

test "an answer of two legs keeps its second back" {
  puzzle = maker.make(:easy, 25)
  expect puzzle.answer.size == 2
  expect head_start(puzzle, each(1, 2)) == [puzzle.answer[0]]
  expect is_cut_short(puzzle, 2) and not is_cut_short(puzzle, 1) and not is_cut_short(puzzle, none)
}
