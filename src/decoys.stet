// The ship that a pupil is tempted to take first.
import ./charts { Chart }
import ./delivery { Errand, Leg }
import ./ships { Call, Ship, ShipId }

pub data Decoy { ship: ShipId, day: Int }

// Returns the first ship to leave the start toward home, other than the one that the answer takes.
pub fn find(chart: Chart, fleet: [Ship], first_leg: Leg) -> Decoy? {
  var decoys = List<Decoy>()
  for id, ship in fleet {
    call = ship.calls().first_where(each => each.island == chart.start) else continue
    next = ship.call_after(call.day) else panic("the ship comes back")
    if id != first_leg.ship and chart.is_right_way(next.island) {
      decoys.push(Decoy { ship: id, day: call.day })
    }
  }

  decoys.min_by(decoy => decoy.day)
}

// Returns the earliest day on which a letter that takes the decoy can be home, if it's in time.
pub fn Decoy.arrival_day(self, fleet: [Ship], errand: Errand) -> Int? {
  var days = List<Int>()
  for day in @day + 1..=errand.last_day {
    island = fleet[@ship].island_on(day) else continue
    if island == errand.home {
      days.push(day)
    } else if delivery.quickest(fleet, Errand { ..errand, posted: Call { day, island } })
        is some(route) {
      days.push(route.legs[route.legs.size - 1].dropped.day)
    }
  }

  days.min()
}
