// letters [--level LEVEL] [--seed N] [--paper PAPER] FOLDER
import cli
import io
import ./class_file { Edition }
import ./key
import ./levels { Level }
import ./maker { Seed }
import ./sheet
import ./svg { Paper }

// Makes a timetable puzzle, and saves its sheet and its key in FOLDER as SVG files.
data Options {
  folder: cli.File,
  level: Level = :medium,  // how hard the puzzle is
  seed: Seed?,             // the puzzle's number, which is random if it's left out
  paper: Paper = :a4,      // what the pages will be printed on
}

Options is cli.Cli {
  folder as "FOLDER", level as "--level", seed as "--seed N", paper as "--paper"
}

// A seed that's chosen for the user is short enough to copy from the foot of the page.
const random_seeds = 1_000_000

fn save_puzzle(folder: Path, level: Level, seed: Seed, paper: Paper) {
  puzzle = maker.make(level, seed)
  edition = Edition { level, seed }.foot()
  io.make_folders(folder)
  pages = [
    ("sheet", sheet.draw(puzzle.chart, puzzle.fleet, level, edition, paper)),
    ("key", key.draw(puzzle, edition, paper)),
  ]
  for (page, picture) in pages {
    name = "{level.name}-{seed}-{page}.svg"
    io.save("{folder}/{name}", picture)
    Console.print(name)
  }
}

fn main() -> u8 {
  options = cli.read<Options>("letters") catch e { return cli.report(e) }
  seed = options.seed else Random.below(random_seeds)
  save_puzzle(options.folder.path(), options.level, seed, options.paper) catch e {
    return io.report(1, "letters: {e}")
  }

  0
}
