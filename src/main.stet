// letters [--level LEVEL] [--seed N] [--paper PAPER] [--hint N] FOLDER
// letters --mark FILE
import cli
import io
import ./class_file
import ./editions { Edition, Seed }
import ./hints { Hint }
import ./levels { Level }
import ./maker
import ./pages { Paper }
import ./printouts { Printout }
import ./puzzles { Puzzle }
import ./report

// Makes a timetable puzzle, and saves its sheet and its key in FOLDER as SVG files.
// Or --mark, by itself, marks a class's routes. Its FILE has a heading from the sheet's foot, such
// as "Puzzle 25, easy", and then a line for each pupil, such as "Ana: T 4 Fern Cay 5, K 6 C 8".
// Each leg is a ship, the day it collects the letter, an island, and the day it drops it off.
data Options {
  folder: cli.File?,
  level: Level?,    // how hard the puzzle is, which is medium if it's left out
  seed: Seed?,      // the puzzle's number, which is random if it's left out
  paper: Paper?,    // what the pages will be printed on, which is a4 if it's left out
  hint: Hint?,      // fill in the route's first 1 or 2 legs on the sheet, but never its last
  mark: cli.File?,  // the routes to mark, in place of making a puzzle
}
  where mark is none
      or (folder is none and level is none and seed is none and paper is none and hint is none),
    "--mark can't be used with a FOLDER, --level, --seed, --paper or --hint"

Options is cli.Cli {
  folder as "FOLDER",
  level as "--level",
  seed as "--seed N",
  paper as "--paper",
  hint as "--hint N",
  mark as "--mark FILE"
}

// A seed that's chosen for the user is short enough to copy from the foot of the page.
const random_seeds = 1_000_000

// If no seed is given, it draws one whose answer is long enough for all of the hint to be shown.
fn choose_puzzle(level: Level, given: Seed?, hint: Hint?) -> (Edition, Puzzle) {
  claim result.0.level == level
  claim if given is some(seed) { result.0.seed == seed }
  claim if given is none and hint is some(legs) { legs < result.1.answer.size }

  loop {
    seed = given else Random.below(random_seeds)
    puzzle = maker.make(level, seed)
    if given is not none or not hints.is_cut_short(puzzle, hint) {
      return (Edition { level, seed }, puzzle)
    }
  }
}

// Prints each file's name once it's saved.
fn save(folder: Path, printed: [Printout]) {
  io.make_folders(folder)
  for page in printed {
    io.save("{folder}/{page.file_name}", page.picture)
    Console.print(page.file_name)
  }
}

fn make_puzzle(folder: Path, level: Level, seed: Seed?, paper: Paper, hint: Hint?) -> u8 {
  (edition, puzzle) = choose_puzzle(level, seed, hint)
  sheet = printouts.of_sheet(puzzle, edition, paper, hint)
  key = printouts.of_key(puzzle, edition, paper)
  save(folder, [sheet, key]) catch e { return io.report(1, "letters: {e}") }

  if hints.is_cut_short(puzzle, hint) {
    io.print_error("letters: only the first leg is filled in, since two would be the whole answer")
  }

  0
}

fn mark_class(file: Path) -> u8 {
  claim never uses files except [files.read]

  text = io.read_text(file) catch e { return io.report(1, "letters: {e}") }
  sections = class_file.read(text, edition => maker.make(edition.level, edition.seed)) catch e {
    for line in e.lines { io.print_error("letters: {line.describe()}") }
    return 1
  }

  for line in report.lines(sections) { Console.print(line) }
  0
}

fn main() -> u8 {
  options = cli.read<Options>("letters") catch e { return cli.report(e) }
  if options.mark is some(file) { return mark_class(file.path()) }

  folder =
    options.folder else return cli.report(cli.invalid("letters", "FOLDER or --mark is needed"))
  level = options.level else :medium
  paper = options.paper else :a4
  make_puzzle(folder.path(), level, options.seed, paper, options.hint)
}
