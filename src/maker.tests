test "a puzzle has its level's size, and ships on different cycles" {
  level = each(Level.all)
  puzzle = make(level, each(0, 1, Int.max_value()))
  expect puzzle.chart.islands.size == level.islands
  expect levels.leg_range(level).0 <= puzzle.answer.size <= levels.leg_range(level).1
  expect Set.of(puzzle.fleet.map(ship => ship.cycle())).size == level.ships
  expect decoys.find(puzzle.chart, puzzle.fleet, puzzle.answer[0]) is some(decoy)
    and decoy.is_a_real_choice(puzzle.chart, puzzle.fleet, puzzle.answer[0])
}

test "a seed gives one puzzle, and another seed gives another" {
  expect make(:easy, 7).fleet == make(:easy, 7).fleet
  expect make(:easy, 7).fleet != make(:easy, 8).fleet
}

test "both twists turn up" {
  made = List.filled_by(12, seed => make(:easy, seed))
  wrong_ways =
    made.count(puzzle => puzzles.goes_wrong_way(puzzle.chart, puzzle.fleet, puzzle.answer[0]))
  expect 0 < wrong_ways < made.size
}
