// The earliest day on which a letter that's on its way can still be home, however late that is.
import ./delivery { Errand, Leg, delivers, is_relay }
import ./ships { Call, IslandId, Ship }

// A letter that's dropped off like this can be home on this day or sooner.
spec fn can_arrive(fleet: [Ship], home: IslandId, drop: Call, day: Int) -> Bool {
  any legs: [Leg] { delivers(fleet, drop, legs, home, day) }
}

// The same for a letter that's aboard this ship since some day, and may get off at any later call.
spec fn can_arrive_aboard(fleet: [Ship], home: IslandId, ship: Ship, since: Int, day: Int) -> Bool {
  any call: Call {
    calls_later(ship, since, call) and can_arrive(fleet, home, call, day)
  }
}

// The ship makes this call, after the given day.
spec fn calls_later(ship: Ship, day: Int, call: Call) -> Bool {
  day < call.day and ship.island_on(call.day) == call.island
}

// Ships go round in circles, so a letter can always get back to where it was posted. That's why
// home is never out of reach of a letter that has sailed from the start of a puzzle.
pub fn from_barrel(fleet: [Ship], home: IslandId, drop: Call) -> Int {
  claim can_arrive(fleet, home, drop, result) and not can_arrive(fleet, home, drop, result - 1)

  if drop.island == home {
    prove delivers(fleet, drop, [], home, drop.day)
    prove every legs: [Leg] { not delivers(fleet, drop, legs, home, drop.day - 1) } by {
      if is_relay(fleet, drop, legs) { delivery.relays_run_in_order(fleet, drop, legs) }
    }

    return drop.day
  }

  // A letter never needs a ship twice, nor more than a cycle to wait for it and a cycle aboard.
  last_day = drop.day + fleet.sum(ship => 2 * ship.cycle())
  route =
    delivery.quickest(fleet, Errand { posted: drop, home, last_day }) else panic("home is in reach")
  delivery.arrival_day(route.legs)
}

// The letter is aboard this ship on this day.
pub fn from_ship(fleet: [Ship], home: IslandId, ship: Ship, day: Int) -> Int {
  require day >= 0

  claim can_arrive_aboard(fleet, home, ship, day, result)
  claim not can_arrive_aboard(fleet, home, ship, day, result - 1)

  // After one cycle, the ship only comes back to barrels that the letter could be waiting in.
  var best: Int? = none
  for later in day + 1..day + 1 + ship.cycle() {
    invariant every call: Call {
      if calls_later(ship, day, call) and call.day < later {
        best is some(arrival) and not can_arrive(fleet, home, call, arrival - 1)
      }
    }

    island = ship.island_on(later) else continue
    arrival = from_barrel(fleet, home, Call { day: later, island })
    best = min(arrival, best else arrival)
  }

  earliest = best else panic("the ship calls somewhere")
  prove every call: Call {
    if calls_later(ship, day, call) { not can_arrive(fleet, home, call, earliest - 1) }
  } by {
    one_cycle_is_enough(fleet, home, ship, day, call, earliest - 1)
  }

  earliest
}

// If the letter can be home in time from any of a ship's later calls, it can from one in this
// cycle.
proof fn one_cycle_is_enough(
  fleet: [Ship],
  home: IslandId,
  ship: Ship,
  since: Int,
  call: Call,
  day: Int,
) {
  require since >= 0, calls_later(ship, since, call)
  decreases call.day

  claim if can_arrive(fleet, home, call, day) {
    any early: Call {
      calls_later(ship, since, early)
        and early.day <= since + ship.voyage.size
        and can_arrive(fleet, home, early, day)
    }
  }

  if call.day > since + ship.voyage.size {
    sooner = Call { ..call, day: call.day - ship.voyage.size }

    // A letter that's in the barrel a cycle sooner can wait, and take all the same ships.
    prove every legs: [Leg] {
      if delivers(fleet, call, legs, home, day) { delivers(fleet, sooner, legs, home, day) }
    }

    one_cycle_is_enough(fleet, home, ship, since, sooner, day)
  }
}
