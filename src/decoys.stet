// The ship that a pupil is tempted to take first.
import ./charts { Chart, is_visibly_farther }
import ./delivery { Leg }
import ./ships { Call, IslandId, Ship, ShipId, is_next_call }

pub data Decoy { ship: ShipId, day: Int }

// The ship calls at the start on that day, and its next island is nearer to home.
pub spec fn leaves_toward_home(chart: Chart, fleet: [Ship], decoy: Decoy) -> Bool {
  ship = fleet.get(decoy.ship) else return false
  ship.island_on(decoy.day) == chart.start and any next: Call {
    is_next_call(ship, decoy.day, next) and is_visibly_farther(chart, chart.start, next.island)
  }
}

// Returns the first ship to leave the start toward home, other than the one that the answer takes.
pub fn find(chart: Chart, fleet: [Ship], first_leg: Leg) -> Decoy? {
  claim if result is some(decoy) {
    decoy.ship != first_leg.ship and leaves_toward_home(chart, fleet, decoy)
  }

  var decoys = List<Decoy>()
  for id, ship in fleet {
    invariant every decoy in decoys {
      decoy.ship != first_leg.ship and leaves_toward_home(chart, fleet, decoy)
    }

    call = ship.calls().first_where(each => each.island == chart.start) else continue
    next = ship.call_after(call.day) else panic("the ship comes back")
    if id != first_leg.ship and chart.is_right_way(next.island) {
      decoys.push(Decoy { ship: id, day: call.day })
    }
  }

  decoys.min_by(decoy => decoy.day)
}

// Given enough time, the decoy leads home without any help from the answer's first ship.
pub fn Decoy.is_a_real_choice(self, chart: Chart, fleet: [Ship], first_leg: Leg) -> Bool {
  var reached = List<IslandId>()
  for call in fleet[@ship].calls() { reached.push(call.island) }

  // Each round adds at least one more ship, if there's any to change to.
  for _ in 1..fleet.size {
    for id, ship in fleet {
      if id == first_leg.ship or not reached.any(island => ship.serves(island)) { continue }
      for call in ship.calls() { reached.push_unique(call.island) }
    }
  }

  reached.has(chart.home)
}
