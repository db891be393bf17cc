// What counts as a delivery, and how to find the quickest one.
import ./ships { Call, IslandId, Ship, ShipId }

// One ship carries the letter from one barrel to another. It may pass other islands on the way.
pub data Leg { ship: ShipId, collected: Call, dropped: Call }

// A letter that's in a barrel, and has to be home by the last day.
pub data Errand { posted: Call, home: IslandId, last_day: Int }

pub data Route {
  legs: List<Leg>,
  rivals: Size,  // How many other legs could stand in for one of these, and lose no time.
}

// The day on which the last of these legs ends.
pub fn arrival_day(legs: [Leg]) -> Int {
  require legs.size > 0

  legs[legs.size - 1].dropped.day
}

// Where and when the letter was last dropped off, after these legs.
pub spec fn last_drop(posted: Call, legs: [Leg]) -> Call {
  if legs.last() is some(leg) { leg.dropped } else { posted }
}

// The ship makes both of the leg's calls, in that order.
pub spec fn is_sailed(fleet: [Ship], leg: Leg) -> Bool {
  leg.ship < fleet.size
    and leg.collected.day < leg.dropped.day
    and fleet[leg.ship].island_on(leg.collected.day) == leg.collected.island
    and fleet[leg.ship].island_on(leg.dropped.day) == leg.dropped.island
}

// Each ship collects the letter where it was left, on a later day.
pub spec fn is_relay(fleet: [Ship], posted: Call, legs: [Leg]) -> Bool {
  leg = legs.last() else return true
  before = legs[..legs.size - 1]
  is_relay(fleet, posted, before)
    and is_sailed(fleet, leg)
    and leg.collected.island == last_drop(posted, before).island
    and leg.collected.day > last_drop(posted, before).day
}

// These legs get the letter to the island on this day or sooner.
pub spec fn delivers(fleet: [Ship], posted: Call, legs: [Leg], island: IslandId, day: Int) -> Bool {
  is_relay(fleet, posted, legs)
    and last_drop(posted, legs).island == island
    and last_drop(posted, legs).day <= day
}

// Each leg of a relay begins where the one before it ended, and after all the earlier ones.
pub proof fn relays_run_in_order(fleet: [Ship], posted: Call, legs: [Leg]) {
  require is_relay(fleet, posted, legs)

  claim every i in 0..legs.size {
    is_sailed(fleet, legs[i])
      and legs[i].collected.island == last_drop(posted, legs[..i]).island
      and posted.day < legs[i].collected.day
      and every earlier in 0..i { legs[earlier].dropped.day < legs[i].collected.day }
  }

  if legs.size > 0 { relays_run_in_order(fleet, posted, legs[..legs.size - 1]) }
}

pub proof fn relays_can_stop_early(fleet: [Ship], posted: Call, legs: [Leg], count: Int) {
  require is_relay(fleet, posted, legs), 0 <= count <= legs.size
  claim is_relay(fleet, posted, legs[..count])

  if count < legs.size {
    relays_can_stop_early(fleet, posted, legs[..legs.size - 1], count)
  }
}

// Returns a route that gets the letter home as early as possible, if any does by the last day.
pub fn quickest(fleet: [Ship], errand: Errand) -> Route? {
  require errand.posted.island != errand.home

  claim if result is some(route) {
    delivers(fleet, errand.posted, route.legs, errand.home, errand.last_day)
  }

  claim every other: [Leg] {
    if delivers(fleet, errand.posted, other, errand.home, errand.last_day) {
      result is some(route)
        and last_drop(errand.posted, route.legs).day <= last_drop(errand.posted, other).day
    }
  }

  claim if result is some(route) and route.rivals == 0 {
    every other: [Leg] {
      if delivers(
        fleet,
        errand.posted,
        other,
        errand.home,
        last_drop(errand.posted, route.legs).day,
      ) {
        other == route.legs
      }
    }
  }

  usable = usable_legs(fleet, errand)
  prove every other: [Leg] {
    if delivers(fleet, errand.posted, other, errand.home, errand.last_day) {
      usable.has(other[other.size - 1])
    }
  } by {
    relays_are_usable(fleet, errand, usable, other)
  }

  last = try usable.filter(leg => leg.dropped.island == errand.home).min_by(leg => leg.dropped.day)
  trace_back(fleet, errand, usable, errand.home, last.dropped.day)
}

// The letter could be in the barrel for this call, if it had taken the right ones of these legs.
spec fn could_wait(posted: Call, legs: [Leg], island: IslandId, day: Int) -> Bool {
  (posted.island == island and posted.day < day)
    or any leg in legs { leg.dropped.island == island and leg.dropped.day < day }
}

// The list has the legs that the letter could take by the last day, and no others.
spec fn is_all_usable(fleet: [Ship], errand: Errand, usable: [Leg]) -> Bool {
  every leg: Leg {
    usable.has(leg)
      == (is_sailed(fleet, leg)
        and leg.dropped.day <= errand.last_day
        and could_wait(errand.posted, usable, leg.collected.island, leg.collected.day))
  }
}

fn can_collect(dropped: Call, call: Call) -> Bool {
  dropped.island == call.island and dropped.day < call.day
}

// One pass over the days is enough, since only earlier legs can bring the letter to a call.
fn usable_legs(fleet: [Ship], errand: Errand) -> List<Leg> {
  claim is_all_usable(fleet, errand, result)

  var usable = List<Leg>()
  for day in errand.posted.day + 1..errand.last_day {
    invariant every leg: Leg {
      usable.has(leg)
        == (is_sailed(fleet, leg)
          and leg.collected.day < day
          and leg.dropped.day <= errand.last_day
          and could_wait(errand.posted, usable, leg.collected.island, leg.collected.day))
    }

    usable.append(legs_leaving(fleet, errand, usable, day))
  }

  usable
}

// Returns the legs that the letter could begin on this day.
fn legs_leaving(fleet: [Ship], errand: Errand, earlier: [Leg], day: Int) -> List<Leg> {
  claim every leg: Leg {
    result.has(leg)
      == (is_sailed(fleet, leg)
        and leg.collected.day == day
        and leg.dropped.day <= errand.last_day
        and could_wait(errand.posted, earlier, leg.collected.island, day))
  }

  var legs = List<Leg>()
  for id, ship in fleet {
    island = ship.island_on(day) else continue
    call = Call { day, island }
    if can_collect(errand.posted, call) or earlier.any(leg => can_collect(leg.dropped, call)) {
      legs.append(legs_aboard(ship, id, call, errand.last_day))
    }
  }

  legs
}

// Returns a leg for each later call at which the ship could drop the letter off.
fn legs_aboard(ship: Ship, id: ShipId, collected: Call, last_day: Int) -> List<Leg> {
  claim every leg: Leg {
    result.has(leg)
      == (leg.ship == id
        and leg.collected == collected
        and collected.day < leg.dropped.day <= last_day
        and ship.island_on(leg.dropped.day) == leg.dropped.island)
  }

  var legs = List<Leg>()
  for day in collected.day + 1..last_day + 1 {
    if ship.island_on(day) is some(island) {
      legs.push(Leg { ship: id, collected, dropped: Call { day, island } })
    }
  }

  legs
}

// Every relay that's over by the last day ends with a usable leg.
proof fn relays_are_usable(fleet: [Ship], errand: Errand, usable: [Leg], legs: [Leg]) {
  require is_all_usable(fleet, errand, usable)

  claim if legs.size > 0
      and is_relay(fleet, errand.posted, legs)
      and last_drop(errand.posted, legs).day <= errand.last_day {
    usable.has(legs[legs.size - 1])
  }

  if legs.size > 0 {
    relays_are_usable(fleet, errand, usable, legs[..legs.size - 1])
  }
}

// Works backward from a barrel that the letter can reach by this day, counting the other ways in.
fn trace_back(fleet: [Ship], errand: Errand, usable: [Leg], island: IslandId, day: Int) -> Route {
  proved require is_all_usable(fleet, errand, usable), day <= errand.last_day
  proved require could_wait(errand.posted, usable, island, day + 1)

  claim delivers(fleet, errand.posted, result.legs, island, day)
  claim if result.rivals == 0 {
    every other: [Leg] {
      if delivers(fleet, errand.posted, other, island, day) { other == result.legs }
    }
  }

  ways_in = usable.filter(leg => leg.dropped.island == island and leg.dropped.day <= day)
  prove every other: [Leg] {
    if other.size > 0 and delivers(fleet, errand.posted, other, island, day) {
      ways_in.has(other[other.size - 1])
    }
  } by {
    relays_are_usable(fleet, errand, usable, other)
  }

  if island == errand.posted.island and errand.posted.day <= day {
    return Route { legs: [], rivals: ways_in.size }
  }

  leg = ways_in.min_by(way => way.dropped.day) else panic("the letter can reach this barrel")
  before = trace_back(fleet, errand, usable, leg.collected.island, leg.collected.day - 1)
  Route { legs: before.legs + [leg], rivals: before.rivals + ways_in.size - 1 }
}
