// What a fair puzzle needs to be a good one. Only claims use these, so the search can be steered in
// any way that still meets them.
import ./charts { Chart }
import ./decoys
import ./delivery { Leg }
import ./levels { Level }
import ./ships { Ship }

// The level's ships are all on different cycles, and every island has one.
pub spec fn is_good_fleet(level: Level, chart: Chart, fleet: [Ship]) -> Bool {
  fleet.size == level.ships and has_different_cycles(fleet) and serves_every_island(chart, fleet)
}

pub spec fn has_different_cycles(fleet: [Ship]) -> Bool {
  every b in 0..fleet.size {
    every a in 0..b { fleet[a].voyage.size != fleet[b].voyage.size }
  }
}

pub spec fn serves_every_island(chart: Chart, fleet: [Ship]) -> Bool {
  every island in 0..chart.islands.size {
    any ship in fleet {
      any stop in ship.voyage { stop is some(called) and called == island }
    }
  }
}

// The answer takes the level's number of ships, none of them twice, and one on a later voyage.
pub spec fn is_good_answer(level: Level, fleet: [Ship], legs: [Leg]) -> Bool {
  levels.leg_range(level).0 <= legs.size <= levels.leg_range(level).1
    and legs.all_distinct(leg => leg.ship)
    and needs_later_voyage(fleet, legs)
    and (level == :easy or has_near_miss(fleet, legs))
}

spec fn needs_later_voyage(fleet: [Ship], legs: [Leg]) -> Bool {
  any leg in legs {
    fleet.get(leg.ship) is some(ship) and leg.collected.day > ship.voyage.size
  }
}

// Before the letter is home, another ship calls on the very day that it's dropped off.
spec fn has_near_miss(fleet: [Ship], legs: [Leg]) -> Bool {
  any i in 0..legs.size - 1 { another_ship_calls(fleet, legs[i]) }
}

pub spec fn another_ship_calls(fleet: [Ship], leg: Leg) -> Bool {
  any id in 0..fleet.size {
    id != leg.ship and fleet[id].island_on(leg.dropped.day) == leg.dropped.island
  }
}

// The ship that the key calls the trap leaves no more than two days after the answer's first ship.
// That a real choice can get the letter home is only tested.
pub spec fn has_tempting_ship(chart: Chart, fleet: [Ship], first: Leg) -> Bool {
  decoy = decoys.find(chart, fleet, first) else return false
  decoy.ship != first.ship
    and decoys.leaves_toward_home(chart, fleet, decoy)
    and decoy.day <= first.collected.day + 2
    and decoy.is_a_real_choice(chart, fleet, first)
}
