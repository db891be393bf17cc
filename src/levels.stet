// How large and how tricky a puzzle is.

// `crossings` is the fewest that it takes to sail from the start to home.
pub table Level | islands: Size | crossings: Size | ships: Size | longest_cycle: Int
    | last_day: Int {
  easy   | 6 | 2 | 4 | 9  | 18
  medium | 8 | 2 | 5 | 10 | 24
  hard   | 9 | 3 | 6 | 12 | 28
}

// A shorter cycle would need more columns than a timetable has room for.
pub const shortest_cycle = 4

// The fewest and the most ships that carry the letter.
pub table leg_range(level: Level) -> (Int, Int) {
  :easy   => (2, 3)
  :medium => (3, 3)
  :hard   => (4, 4)
}

// A near miss is a ship that calls on the very day of a drop. A pupil may forget that it can't
// collect the letter, though that slip doesn't always change the arrival day.
pub fn Level.has_near_miss(self) -> Bool { self != :easy }
