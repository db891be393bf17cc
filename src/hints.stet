// How much of the answer a stuck pupil is given.
import ./delivery { Leg }
import ./puzzles { Puzzle }

// The number of legs that the teacher asks to have filled in.
pub type Hint = Int where 1 <= it <= 2, "has to be 1 or 2"

// Returns the answer's first legs, but never its last, which would give the whole answer away.
pub fn head_start(puzzle: Puzzle, hint: Hint) -> List<Leg> {
  puzzle.answer.first_items(min(hint, puzzle.answer.size - 1))
}
