// How much of the answer a stuck pupil is given.
import ./delivery { Leg }
import ./puzzles { Puzzle, posting }

// The number of legs that the teacher asks to have filled in.
pub type Hint = Int where 1 <= it <= 2, "has to be 1 or 2"

// Returns the answer's first legs, but never its last, which would give the whole answer away.
pub fn head_start(puzzle: Puzzle, hint: Hint) -> List<Leg> {
  // It's exactly how the answer begins, and as long as was asked for unless that's all of it.
  claim result.size == if hint < puzzle.answer.size { hint } else { puzzle.answer.size - 1 }
  claim every i in 0..result.size { result[i] == puzzle.answer[i] }

  // The pupil is never shown the letter getting home.
  claim every leg in result { leg.dropped.island != puzzle.chart.home }

  // If an earlier leg ended at home, stopping there would be a quicker answer.
  prove every i in 0..puzzle.answer.size - 1 {
    puzzle.answer[i].dropped.island != puzzle.chart.home
  } by {
    delivery.relays_run_in_order(puzzle.fleet, posting(puzzle.chart), puzzle.answer)
    delivery.relays_can_stop_early(puzzle.fleet, posting(puzzle.chart), puzzle.answer, i + 1)
  }

  puzzle.answer.first_items(min(hint, puzzle.answer.size - 1))
}

// The answer is too short for the head start to have all the legs that were asked for.
pub fn is_cut_short(puzzle: Puzzle, hint: Hint?) -> Bool {
  hint is some(legs) and puzzle.answer.size <= legs
}
