// The earliest day on which a letter that's on its way can still be home, however late that is.
import ./delivery { Errand }
import ./ships { Call, IslandId, Ship, ShipId }

// Ships go round in circles, so a letter can always get back to where it was posted. That's why
// home is never out of reach of a letter that has sailed from the start of a puzzle.
pub fn from_barrel(fleet: [Ship], home: IslandId, drop: Call) -> Int {
  if drop.island == home { return drop.day }

  // A letter never needs a ship twice, nor more than a cycle to wait for it and a cycle aboard.
  last_day = drop.day + fleet.sum(ship => 2 * ship.cycle())
  route =
    delivery.quickest(fleet, Errand { posted: drop, home, last_day }) else panic("home is in reach")
  route.legs[route.legs.size - 1].dropped.day
}

// The letter is aboard this ship on this day, and may get off at any later call.
pub fn from_ship(fleet: [Ship], home: IslandId, id: ShipId, day: Int) -> Int {
  // After one cycle, the ship only comes back to barrels that the letter could be waiting in.
  var arrivals = List<Int>()
  for later in day + 1..day + 1 + fleet[id].cycle() {
    island = fleet[id].island_on(later) else continue
    arrivals.push(from_barrel(fleet, home, Call { day: later, island }))
  }

  arrivals.min() else panic("the ship calls somewhere")
}
