// letters [--level LEVEL] [--seed N] [--paper PAPER] FOLDER
// letters --mark FILE
import cli
import io
import ./class_file { Edition }
import ./key
import ./levels { Level }
import ./maker { Seed }
import ./report
import ./sheet
import ./svg { Paper }

// Makes a timetable puzzle, and saves its sheet and its key in FOLDER as SVG files.
// Or --mark, by itself, marks a class's routes. Its FILE has a heading from the sheet's foot, such
// as "Puzzle 25, easy", and then a line for each pupil, such as "Ana: T 4 Fern Cay 5, K 6 C 8".
// Each leg is a ship, the day it collects the letter, an island, and the day it drops it off.
data Options {
  folder: cli.File?,
  level: Level?,    // how hard the puzzle is, which is medium if it's left out
  seed: Seed?,      // the puzzle's number, which is random if it's left out
  paper: Paper?,    // what the pages will be printed on, which is a4 if it's left out
  mark: cli.File?,  // the routes to mark, in place of making a puzzle
}
  where mark is none or (folder is none and level is none and seed is none and paper is none),
    "--mark can't be used with a FOLDER, --level, --seed or --paper"

Options is cli.Cli {
  folder as "FOLDER",
  level as "--level",
  seed as "--seed N",
  paper as "--paper",
  mark as "--mark FILE"
}

// A seed that's chosen for the user is short enough to copy from the foot of the page.
const random_seeds = 1_000_000

fn save_puzzle(folder: Path, level: Level, seed: Seed, paper: Paper) {
  puzzle = maker.make(level, seed)
  edition = Edition { level, seed }.foot()
  io.make_folders(folder)
  pages = [
    ("sheet", sheet.draw(puzzle.chart, puzzle.fleet, level, edition, paper)),
    ("key", key.draw(puzzle, edition, paper)),
  ]
  for (page, picture) in pages {
    name = "{level.name}-{seed}-{page}.svg"
    io.save("{folder}/{name}", picture)
    Console.print(name)
  }
}

fn mark_class(file: Path) -> u8 {
  claim never uses files except [files.read]

  text = io.read_text(file) catch e { return io.report(1, "letters: {e}") }
  sections = class_file.read(text, edition => maker.make(edition.level, edition.seed)) catch e {
    for line in e.lines { io.print_error("letters: {line.describe()}") }
    return 1
  }

  for line in report.lines(sections) { Console.print(line) }
  0
}

fn main() -> u8 {
  options = cli.read<Options>("letters") catch e { return cli.report(e) }
  if options.mark is some(file) { return mark_class(file.path()) }

  folder =
    options.folder else return cli.report(cli.invalid("letters", "FOLDER or --mark is needed"))
  seed = options.seed else Random.below(random_seeds)
  save_puzzle(folder.path(), options.level else :medium, seed, options.paper else :a4) catch e {
    return io.report(1, "letters: {e}")
  }

  0
}
