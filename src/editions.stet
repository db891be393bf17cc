// Which puzzle a page is for.
import ./levels { Level }

pub type Seed = Int where it >= 0

pub data Edition { level: Level, seed: Seed }

// This is at the foot of each page, and is copied from there as a heading.
pub fn Edition.foot(self) -> Text { "Puzzle {@seed}, {@level.name}" }

expect Edition { level: :easy, seed: 7 }.foot() == "Puzzle 7, easy"
