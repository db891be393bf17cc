// Follows a pupil's route through a puzzle, and says where it goes wrong or loses time.
import ./arrivals
import ./delivery { Leg, is_relay, last_drop }
import ./puzzles { Puzzle, posting }
import ./ships { Call, IslandId, Ship, ShipId }

// A leg as a pupil writes it on the sheet, which doesn't ask where the ship collects the letter.
pub data Column { ship: ShipId, first_day: Int, end: Call }

pub type Mistake =
  | already_home
  | collects_too_soon(ship: ShipId, after_day: Int)
  | drops_too_soon(ship: ShipId, after_day: Int)
  | elsewhere(ShipId, Call)

pub type Verdict = right | late(days: Int) | unfinished(IslandId) | broken(leg_number: Int, Mistake)

pub type Move = taking(ShipId, day: Int) | getting_off(Call)

// A move that puts back the earliest arrival that's still possible.
pub data Loss { move: Move, days: Int }

pub data Mark { verdict: Verdict, losses: List<Loss> }

// The earliest day on which the letter can still be home, and the moves that have put it back.
data Outlook { earliest: Int, losses: List<Loss> = [] }

fn Outlook.note(edit self, move: Move, earliest: Int) {
  if earliest != @earliest { @losses.push(Loss { move, days: earliest - @earliest }) }
  @earliest = earliest
}

// Where and when the letter is as this column begins.
spec fn end_before(puzzle: Puzzle, columns: [Column], i: Int) -> Call {
  if columns.get(i - 1) is some(column) { column.end } else { posting(puzzle.chart) }
}

// This column has the same ship as the one before, and begins on the day that that one ends.
spec fn stays_aboard(columns: [Column], i: Int) -> Bool {
  0 < i < columns.size
    and columns[i].ship == columns[i - 1].ship
    and columns[i].first_day == columns[i - 1].end.day
}

spec fn keeps_the_rules(puzzle: Puzzle, columns: [Column], i: Int) -> Bool {
  column = columns.get(i) else return false
  ship = puzzle.fleet.get(column.ship) else return false
  drop = end_before(puzzle, columns, i)
  can_collect = drop.island != puzzle.chart.home
    and drop.day < column.first_day
    and ship.island_on(column.first_day) == drop.island
  (stays_aboard(columns, i) or can_collect)
    and column.first_day < column.end.day
    and ship.island_on(column.end.day) == column.end.island
}

// The delivery that the first so many columns describe, with one leg for each time aboard.
spec fn delivery_in(puzzle: Puzzle, columns: [Column], count: Int) -> [Leg] {
  claim result.size <= columns.size and result.size <= max(count, 0)

  column = columns.get(count - 1) else return []
  legs = delivery_in(puzzle, columns, count - 1)
  if stays_aboard(columns, count - 1) and legs.last() is some(leg) {
    return legs[..legs.size - 1] + [Leg { ..leg, dropped: column.end }]
  }

  collected = Call { ..end_before(puzzle, columns, count - 1), day: column.first_day }
  legs + [Leg { ship: column.ship, collected, dropped: column.end }]
}

pub fn mark(puzzle: Puzzle, columns: [Column]) -> Mark {
  require columns.all(column => column.ship < puzzle.fleet.size)

  // A route is broken exactly when it breaks a rule, and in the first leg that does.
  claim (result.verdict is not :broken(_, _))
    == every i in 0..columns.size { keeps_the_rules(puzzle, columns, i) }
  claim if result.verdict is :broken(number, _) {
    1 <= number <= columns.size
      and not keeps_the_rules(puzzle, columns, number - 1)
      and every i in 0..number - 1 { keeps_the_rules(puzzle, columns, i) }
  }

  // Of the other routes, the key's delivery is right and nothing else is.
  claim if result.verdict is not :broken(_, _) {
    (result.verdict is :right) == (delivery_in(puzzle, columns, columns.size) == puzzle.answer)
  }

  claim if result.verdict is :late(days) {
    arrival = end_before(puzzle, columns, columns.size)
    arrival.island == puzzle.chart.home
      and days == arrival.day - puzzle.arrival_day()
      and days > 0
      and result.losses.sum(loss => loss.days) == days
  }

  claim if result.verdict is :unfinished(island) {
    island == end_before(puzzle, columns, columns.size).island and island != puzzle.chart.home
  }

  Puzzle { chart, fleet, .. } = puzzle
  var letter = posting(chart), outlook = Outlook { earliest: puzzle.arrival_day() }
  for i, column in columns {
    invariant letter == end_before(puzzle, columns, i)
    invariant outlook.earliest == puzzle.arrival_day() + outlook.losses.sum(loss => loss.days)
    invariant if i > 0 and letter.island == chart.home and not stays_aboard(columns, i) {
      outlook.earliest == letter.day
    }

    Column { ship, first_day, end } = column
    if not is_continued(columns, i - 1) {
      if collection_mistake(puzzle, letter, column) is some(mistake) {
        return Mark { verdict: :broken(i + 1, mistake), losses: outlook.losses }
      }

      outlook.note(
        :taking(ship, first_day),
        arrivals.from_ship(fleet, chart.home, fleet[ship], first_day),
      )
    }

    if drop_mistake(puzzle, column) is some(mistake) {
      return Mark { verdict: :broken(i + 1, mistake), losses: outlook.losses }
    }

    if not is_continued(columns, i) {
      outlook.note(:getting_off(end), arrivals.from_barrel(fleet, chart.home, end))
    }

    letter = end
  }

  proof kept_rules_make_a_relay(puzzle, columns, columns.size)
  Mark { verdict: ending(puzzle, letter), losses: outlook.losses }
}

// The letter stays aboard at the end of this column, since the next one carries straight on.
fn is_continued(columns: [Column], i: Int) -> Bool {
  column = columns.get(i) else return false
  next = columns.get(i + 1) else return false
  next.ship == column.ship and next.first_day == column.end.day
}

fn collection_mistake(puzzle: Puzzle, drop: Call, column: Column) -> Mistake? {
  if drop.island == puzzle.chart.home { return :already_home }
  if column.first_day <= drop.day { return :collects_too_soon(column.ship, drop.day) }
  missed_call(puzzle, column.ship, Call { day: column.first_day, island: drop.island })
}

fn drop_mistake(puzzle: Puzzle, column: Column) -> Mistake? {
  if column.end.day <= column.first_day { return :drops_too_soon(column.ship, column.first_day) }
  missed_call(puzzle, column.ship, column.end)
}

fn missed_call(puzzle: Puzzle, ship: ShipId, call: Call) -> Mistake? {
  if puzzle.fleet[ship].island_on(call.day) == call.island { none } else { :elsewhere(ship, call) }
}

// The verdict on a route that has no mistake, and ends with this drop.
fn ending(puzzle: Puzzle, drop: Call) -> Verdict {
  if drop.island != puzzle.chart.home { return :unfinished(drop.island) }
  if drop.day == puzzle.arrival_day() { :right } else { :late(drop.day - puzzle.arrival_day()) }
}

// Columns that keep the rules describe a delivery that the puzzle's solver would have allowed.
proof fn kept_rules_make_a_relay(puzzle: Puzzle, columns: [Column], count: Int) {
  require 0 <= count <= columns.size
  require every i in 0..count { keeps_the_rules(puzzle, columns, i) }

  spec legs = delivery_in(puzzle, columns, count)
  claim is_relay(puzzle.fleet, posting(puzzle.chart), legs)
  claim last_drop(posting(puzzle.chart), legs) == end_before(puzzle, columns, count)
  claim if count > 0 {
    legs.last() is some(leg) and leg.ship == columns[count - 1].ship
  }

  if count > 0 { kept_rules_make_a_relay(puzzle, columns, count - 1) }
}

// A pupil who copies the key's legs onto the sheet is never marked down.
pub proof fn the_key_is_marked_right(puzzle: Puzzle, columns: [Column]) {
  require columns.size == puzzle.answer.size
  require every i in 0..columns.size {
    leg = puzzle.answer[i]
    columns[i] == Column { ship: leg.ship, first_day: leg.collected.day, end: leg.dropped }
  }

  claim if mark(puzzle, columns) returns marked { marked.verdict is :right }

  delivery.relays_run_in_order(puzzle.fleet, posting(puzzle.chart), puzzle.answer)
  prove every i in 0..columns.size { keeps_the_rules(puzzle, columns, i) } by {
    delivery.relays_can_stop_early(puzzle.fleet, posting(puzzle.chart), puzzle.answer, i)
  }
}
