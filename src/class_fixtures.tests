// Helpers for the tests that read and mark a whole class's file, on the puzzles that are printed.
import ./class_file
import ./editions { Edition }
import ./maker
import ./puzzles { Puzzle }
import ./report

pub fn printed_puzzle(edition: Edition) -> Puzzle { maker.make(edition.level, edition.seed) }

// Marks a file of these lines, and expects the report to be exactly those.
pub fn expect_report(class: Str, printed: Str) {
  expect report.lines(class_file.read(class, printed_puzzle)).join("\n") == printed
}
