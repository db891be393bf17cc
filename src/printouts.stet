// A puzzle's two pages, each with the name that it's saved under.
import ./editions { Edition }
import ./hints { Hint }
import ./key
import ./pages { Paper }
import ./puzzles { Puzzle }
import ./sheet

pub data Printout { file_name: Text, picture: Text }

// A hinted sheet has a name of its own, so that it can share a folder with the plain one.
pub fn of_sheet(puzzle: Puzzle, edition: Edition, paper: Paper, hint: Hint?) -> Printout {
  (page, head_start) = match hint {
    some(legs) => ("hint{legs}-sheet", hints.head_start(puzzle, legs))
    none => ("sheet", [])
  }

  picture = sheet.draw(puzzle.chart, puzzle.fleet, head_start, edition, paper)
  Printout { file_name: file_name(edition, page), picture }
}

pub fn of_key(puzzle: Puzzle, edition: Edition, paper: Paper) -> Printout {
  Printout { file_name: file_name(edition, "key"), picture: key.draw(puzzle, edition, paper) }
}

fn file_name(edition: Edition, page: Str) -> Text {
  "{edition.level.name}-{edition.seed}-{page}.svg"
}
