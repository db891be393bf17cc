// letters [--level LEVEL] [--seed N] [--paper PAPER] [--hint N] FOLDER
// letters --mark FILE
import cli
import io
import ./class_file
import ./editions { Edition, Seed }
import ./hints { Hint }
import ./key
import ./levels { Level }
import ./maker
import ./puzzles { Puzzle }
import ./report
import ./sheet
import ./svg { Paper }

// Makes a timetable puzzle, and saves its sheet and its key in FOLDER as SVG files.
// Or --mark, by itself, marks a class's routes. Its FILE has a heading from the sheet's foot, such
// as "Puzzle 25, easy", and then a line for each pupil, such as "Ana: T 4 Fern Cay 5, K 6 C 8".
// Each leg is a ship, the day it collects the letter, an island, and the day it drops it off.
data Options {
  folder: cli.File?,
  level: Level?,    // how hard the puzzle is, which is medium if it's left out
  seed: Seed?,      // the puzzle's number, which is random if it's left out
  paper: Paper?,    // what the pages will be printed on, which is a4 if it's left out
  hint: Hint?,      // fill in the route's first 1 or 2 legs on the sheet, but never its last
  mark: cli.File?,  // the routes to mark, in place of making a puzzle
}
  where mark is none
      or (folder is none and level is none and seed is none and paper is none and hint is none),
    "--mark can't be used with a FOLDER, --level, --seed, --paper or --hint"

Options is cli.Cli {
  folder as "FOLDER",
  level as "--level",
  seed as "--seed N",
  paper as "--paper",
  hint as "--hint N",
  mark as "--mark FILE"
}

// A seed that's chosen for the user is short enough to copy from the foot of the page.
const random_seeds = 1_000_000

// If no seed is given, it draws one whose answer is long enough for all of the hint to be shown.
fn choose_puzzle(level: Level, given: Seed?, hint: Hint?) -> (Edition, Puzzle) {
  claim result.0.level == level
  claim if given is some(seed) { result.0.seed == seed }
  claim if given is none and hint is some(legs) { legs < result.1.answer.size }

  loop {
    seed = given else Random.below(random_seeds)
    puzzle = maker.make(level, seed)
    is_too_short = hint is some(legs) and puzzle.answer.size <= legs
    if given is not none or not is_too_short { return (Edition { level, seed }, puzzle) }
  }
}

fn save_puzzle(folder: Path, options: Options) {
  level = options.level else :medium
  paper = options.paper else :a4
  (edition, puzzle) = choose_puzzle(level, options.seed, options.hint)
  (sheet_name, head_start) = match options.hint {
    some(legs) => ("hint{legs}-sheet", hints.head_start(puzzle, legs))
    none => ("sheet", [])
  }

  io.make_folders(folder)
  pages = [
    (sheet_name, sheet.draw(puzzle.chart, puzzle.fleet, head_start, edition, paper)),
    ("key", key.draw(puzzle, edition, paper)),
  ]
  for (page, picture) in pages {
    name = "{level.name}-{edition.seed}-{page}.svg"
    io.save("{folder}/{name}", picture)
    Console.print(name)
  }

  if options.hint is some(legs) and head_start.size < legs {
    io.print_error("letters: only the first leg is filled in, since two would be the whole answer")
  }
}

fn mark_class(file: Path) -> u8 {
  claim never uses files except [files.read]

  text = io.read_text(file) catch e { return io.report(1, "letters: {e}") }
  sections = class_file.read(text, edition => maker.make(edition.level, edition.seed)) catch e {
    for line in e.lines { io.print_error("letters: {line.describe()}") }
    return 1
  }

  for line in report.lines(sections) { Console.print(line) }
  0
}

fn main() -> u8 {
  options = cli.read<Options>("letters") catch e { return cli.report(e) }
  if options.mark is some(file) { return mark_class(file.path()) }

  folder =
    options.folder else return cli.report(cli.invalid("letters", "FOLDER or --mark is needed"))
  save_puzzle(folder.path(), options) catch e { return io.report(1, "letters: {e}") }

  0
}
