// Follows a pupil's route through a puzzle, and says where it goes wrong or loses time.
import ./arrivals
import ./puzzles { Puzzle, posting }
import ./ships { Call, IslandId, ShipId }

// A leg as a pupil writes it on the sheet, which doesn't ask where the ship collects the letter.
pub data Column { ship: ShipId, first_day: Int, end: Call }

pub type Mistake =
  | already_home
  | collects_too_soon(ship: ShipId, after_day: Int)
  | drops_too_soon(ship: ShipId, after_day: Int)
  | elsewhere(ShipId, Call)

pub type Verdict = right | late(days: Int) | unfinished(IslandId) | broken(leg_number: Int, Mistake)

pub type Move = taking(ShipId, day: Int) | getting_off(Call)

// A move that puts back the earliest arrival that's still possible.
pub data Loss { move: Move, days: Int }

pub data Mark { verdict: Verdict, losses: List<Loss> }

// The earliest day on which the letter can still be home, and the moves that have put it back.
data Outlook { earliest: Int, losses: List<Loss> = [] }

fn Outlook.note(edit self, move: Move, earliest: Int) {
  if earliest > @earliest { @losses.push(Loss { move, days: earliest - @earliest }) }
  @earliest = earliest
}

pub fn mark(puzzle: Puzzle, columns: [Column]) -> Mark {
  require columns.all(column => column.ship < puzzle.fleet.size)

  Puzzle { chart, fleet, .. } = puzzle
  var letter = posting(chart), outlook = Outlook { earliest: puzzle.arrival_day() }
  for i, column in columns {
    Column { ship, first_day, end } = column
    if not is_continued(columns, i - 1) {
      if collection_mistake(puzzle, letter, column) is some(mistake) {
        return Mark { verdict: :broken(i + 1, mistake), losses: outlook.losses }
      }

      outlook.note(
        :taking(ship, first_day),
        arrivals.from_ship(fleet, chart.home, fleet[ship], first_day),
      )
    }

    if drop_mistake(puzzle, column) is some(mistake) {
      return Mark { verdict: :broken(i + 1, mistake), losses: outlook.losses }
    }

    if not is_continued(columns, i) {
      outlook.note(:getting_off(end), arrivals.from_barrel(fleet, chart.home, end))
    }

    letter = end
  }

  Mark { verdict: ending(puzzle, letter), losses: outlook.losses }
}

// The letter stays aboard at the end of this column, since the next one carries straight on.
fn is_continued(columns: [Column], i: Int) -> Bool {
  column = columns.get(i) else return false
  next = columns.get(i + 1) else return false
  next.ship == column.ship and next.first_day == column.end.day
}

fn collection_mistake(puzzle: Puzzle, drop: Call, column: Column) -> Mistake? {
  if drop.island == puzzle.chart.home { return :already_home }
  if column.first_day <= drop.day { return :collects_too_soon(column.ship, drop.day) }
  missed_call(puzzle, column.ship, Call { day: column.first_day, island: drop.island })
}

fn drop_mistake(puzzle: Puzzle, column: Column) -> Mistake? {
  if column.end.day <= column.first_day { return :drops_too_soon(column.ship, column.first_day) }
  missed_call(puzzle, column.ship, column.end)
}

fn missed_call(puzzle: Puzzle, ship: ShipId, call: Call) -> Mistake? {
  if puzzle.fleet[ship].island_on(call.day) == call.island { none } else { :elsewhere(ship, call) }
}

// The verdict on a route that has no mistake, and ends with this drop.
fn ending(puzzle: Puzzle, drop: Call) -> Verdict {
  if drop.island != puzzle.chart.home { return :unfinished(drop.island) }
  if drop.day == puzzle.arrival_day() { :right } else { :late(drop.day - puzzle.arrival_day()) }
}
