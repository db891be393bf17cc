// Follows the letter day by day, for the key.
import ./delivery { Leg, last_drop }
import ./puzzles { Puzzle, posting }
import ./ships { Call, IslandId, Ship, ShipId }

pub type Event =
  | posted(IslandId)
  | waits(IslandId)
  | collected(ShipId, IslandId)
  | at_sea(ShipId)
  | stays_aboard(ShipId, IslandId)
  | dropped(ShipId, IslandId)

// The events tell of each day from an earlier drop to the end of this leg.
spec fn follows(events: [Event], fleet: [Ship], drop: Call, leg: Leg) -> Bool {
  ship = fleet.get(leg.ship) else return false
  Leg { collected, dropped, .. } = leg
  (every day in drop.day + 1..collected.day { events.get(day) == :waits(drop.island) })
    and events.get(collected.day) == :collected(leg.ship, collected.island)
    and (every day in collected.day + 1..dropped.day {
      match ship.island_on(day) {
        some(island) => events.get(day) == :stays_aboard(leg.ship, island)
        none => events.get(day) == :at_sea(leg.ship)
      }
    })
    and events.get(dropped.day) == :dropped(leg.ship, dropped.island)
}

// Returns what happens to the letter on each day, from day 0 until it's home.
pub fn of(puzzle: Puzzle) -> List<Event> {
  claim result.size == puzzle.arrival_day() + 1
  claim result[0] == :posted(puzzle.chart.start)
  claim every i in 0..puzzle.answer.size {
    follows(
      result,
      puzzle.fleet,
      last_drop(posting(puzzle.chart), puzzle.answer[..i]),
      puzzle.answer[i],
    )
  }

  proof delivery.relays_run_in_order(puzzle.fleet, posting(puzzle.chart), puzzle.answer)
  List.filled_by(puzzle.arrival_day() + 1, day => event_on(puzzle, day))
}

fn event_on(puzzle: Puzzle, day: Int) -> Event {
  if day == 0 { return :posted(puzzle.chart.start) }
  leg = puzzle.answer.first_where(each => day <= each.dropped.day) else panic("it isn't home yet")
  if day < leg.collected.day { return :waits(leg.collected.island) }
  if day == leg.collected.day { return :collected(leg.ship, leg.collected.island) }
  if day == leg.dropped.day { return :dropped(leg.ship, leg.dropped.island) }
  island = puzzle.fleet[leg.ship].island_on(day) else return :at_sea(leg.ship)
  :stays_aboard(leg.ship, island)
}

// The ship that has the letter for some or all of the day.
pub fn Event.ship(self) -> ShipId? {
  match self {
    :posted(_) | :waits(_) => none
    :collected(ship, _) | :at_sea(ship) | :stays_aboard(ship, _) | :dropped(ship, _) => ship
  }
}

// Says what happens. For a wait, or a drop on the way, it names the other ships that call.
pub fn Event.describe(self, puzzle: Puzzle, day: Int) -> Text {
  Puzzle { chart, fleet, .. } = puzzle
  match self {
    :posted(island) => "Posted in the barrel at {chart.name(island)}."
    :waits(island) =>
      "Waits in the barrel at {chart.name(island)}." + @remark(puzzle, island, day, "Lets ", " go.")
    :collected(ship, island) => "{fleet[ship].name} collects it from {chart.name(island)}."
    :at_sea(ship) => "At sea aboard {fleet[ship].name}."
    :stays_aboard(ship, island) => "Stays aboard {fleet[ship].name} at {chart.name(island)}."
    :dropped(ship, island) if island == chart.home =>
      "{fleet[ship].name} brings it home to {chart.name(island)}!"
    :dropped(ship, island) => "{fleet[ship].name} drops it off at {chart.name(island)}."
      + @remark(puzzle, island, day, "Just misses ", ".")
  }
}

fn Event.remark(self, puzzle: Puzzle, island: IslandId, day: Int, before: Str, after: Str) -> Text {
  var others = List<Text>()
  for id, ship in puzzle.fleet {
    if id != @ship() and ship.island_on(day) == island { others.push(ship.name) }
  }

  if others.is_empty() { "" } else { " {before}{others.join(" and ")}{after}" }
}
