// Ships, and the voyages that they repeat.

// An island's position in the chart's list of islands.
pub type IslandId = Size

// A ship's position in the fleet.
pub type ShipId = Size

// Where a ship is on each day of its cycle, from day 1. It's none for a day at sea.
pub type Voyage = List<IslandId?> where it.size > 0

pub data Ship { name: Text, voyage: Voyage }

// A ship's visit to an island.
pub data Call { day: Int, island: IslandId }

// A ship's passage from one call to its next.
pub data Crossing { from: IslandId, to: IslandId }

// The same for both directions between two islands.
pub fn Crossing.lane(self) -> (IslandId, IslandId) { (min(@from, @to), max(@from, @to)) }

// The number of days after which the voyage repeats.
pub fn Ship.cycle(self) -> Int { @voyage.size }

// Returns the island that the ship calls at on this day, if any. No ship sails before day 1.
pub fn Ship.island_on(self, day: Int) -> IslandId? {
  claim if day < 1 { result is none }

  if day < 1 { none } else { @voyage[(day - 1) % @voyage.size] }
}

// This is how a pupil reads a timetable: take a day of the first voyage, and keep adding the cycle.
pub proof fn voyages_repeat(ship: Ship, first_day: Int, repeats: Int, day: Int) {
  require 1 <= first_day <= ship.voyage.size, repeats >= 0
  require day == first_day + repeats * ship.voyage.size
  claim ship.island_on(day) == ship.voyage[first_day - 1]
}

pub fn Ship.serves(self, island: IslandId) -> Bool { @voyage.any(stop => stop == island) }

// Returns the calls of the first voyage, in order.
pub fn Ship.calls(self) -> List<Call> {
  claim every call: Call {
    result.has(call) == (call.day <= @voyage.size and @island_on(call.day) == call.island)
  }

  var calls = List<Call>()
  for index, stop in @voyage {
    if stop is some(island) { calls.push(Call { day: index + 1, island }) }
  }

  calls
}

// Returns a voyage's crossings, including the one back to its first stop.
pub fn Ship.crossings(self) -> List<Crossing> {
  calls = @calls()
  List.filled_by(calls.size, i => Crossing {
    from: calls[i].island,
    to: calls[(i + 1) % calls.size].island,
  })
}

// The ship makes this call, and is at sea from the given day until then.
pub spec fn is_next_call(ship: Ship, day: Int, call: Call) -> Bool {
  day < call.day
    and ship.island_on(call.day) == call.island
    and every between in day + 1..call.day { ship.island_on(between) is none }
}

// Returns the ship's first call after this day.
pub fn Ship.call_after(self, day: Int) -> Call? {
  claim if result is some(call) { is_next_call(self, day, call) }
  claim if result is none {
    every later in day + 1..=day + @voyage.size { @island_on(later) is none }
  }

  for later in day + 1..=day + @cycle() {
    if @island_on(later) is some(island) { return Call { day: later, island } }
  }

  none
}
