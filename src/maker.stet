// Makes a puzzle by adjusting one ship's sailings at a time, until the quickest delivery is a
// surprise. This search only proposes, and puzzles.stet decides what's fair.
import random { Rng }
import ./charts { Chart }
import ./decoys
import ./delivery { Leg }
import ./editions { Seed }
import ./levels { Level, shortest_cycle }
import ./names
import ./puzzles { Puzzle }
import ./sailings
import ./ships { IslandId, Ship }
import ./standards

type Twist = wrong_way | first_ship_leaves

// What the search is aiming for.
data Goal { chart: Chart, level: Level, twist: Twist }

// Some charts have no good puzzle, so it's quicker to move on to another than to keep trying.
const adjustments_for_each_chart = 4000

// Any more tracks between two islands would be hard to tell apart.
const most_tracks_in_a_lane = 2

// The same level and seed always give the same puzzle.
pub fn make(level: Level, seed: Seed) -> Puzzle {
  claim result.chart.islands.size == level.islands and result.last_day == level.last_day
  claim standards.is_good_fleet(level, result.chart, result.fleet)
  claim standards.is_good_answer(level, result.fleet, result.answer)
  claim standards.has_tempting_ship(result.chart, result.fleet, result.answer[0])

  var rng = random.stream(seed, Int(level))
  twist: Twist = if rng.chance(0.5) { :wrong_way } else { :first_ship_leaves }
  loop {
    chart = charts.invent(edit rng, level.islands, level.crossings)
    fleet = Goal { chart, level, twist }.search(edit rng) else continue
    return Puzzle(chart, fleet, level.last_day) catch _ { continue }
  }
}

spec fn Goal.has_good_route(self, fleet: [Ship]) -> Bool {
  route = delivery.quickest(fleet, puzzles.errand(@chart, @level.last_day)) else return false
  standards.is_good_answer(@level, fleet, route.legs)
    and standards.has_tempting_ship(@chart, fleet, route.legs[0])
}

// Keeps each adjustment that's no worse, and now and then a slightly worse one, to leave a dead
// end.
fn Goal.search(self, edit rng: Rng) -> List<Ship>? {
  claim if result is some(found) {
    standards.is_good_fleet(@level, @chart, found) and @has_good_route(found)
  }

  lanes = @chart.lanes()
  ship_names = names.for_ships(edit rng, @level.ships).sorted()
  var fleet =
    ship_names.map(name => Ship { name, voyage: sailings.invent(edit rng, @chart, lanes) })
  var current = @fleet_faults(fleet) + @route_faults(fleet)
  for _ in 0..adjustments_for_each_chart {
    id = rng.below(fleet.size)
    adjusted = sailings.adjust(edit rng, @chart, lanes, fleet[id])
    previous = replace(edit fleet[id].voyage, adjusted)
    allowed = if rng.below(30) == 0 { current + 1 } else { current }

    // Solving the puzzle is the slow part, so it's skipped if the fleet is too bad already.
    var faults = @fleet_faults(fleet)
    if faults <= allowed { faults += @route_faults(fleet) }
    if faults == 0 { return fleet }
    if faults <= allowed { current = faults } else { fleet[id].voyage = previous }
  }

  none
}

// Says how far the quickest route is from being a good answer. The weights only steer the search.
fn Goal.route_faults(self, fleet: [Ship]) -> Int {
  claim result >= 0
  claim if result == 0 { @has_good_route(fleet) }

  route = delivery.quickest(fleet, puzzles.errand(@chart, @level.last_day)) else return 100
  min(route.rivals, 2) + @answer_faults(fleet, route.legs) + 2 * @twist_faults(fleet, route.legs[0])
}

// Each ship has a cycle of its own, every island is served, and no lane is crowded.
fn Goal.fleet_faults(self, fleet: [Ship]) -> Int {
  claim result >= 0
  claim if result == 0 {
    standards.has_different_cycles(fleet) and standards.serves_every_island(@chart, fleet)
  }

  cycles =
    fleet.map(ship => ship.cycle()).filter(days => shortest_cycle <= days <= @level.longest_cycle)
  crossings = fleet.flat_map(ship => ship.crossings())
  var tracks = Map<(IslandId, IslandId), Int>()
  for crossing in crossings { tracks.increment(crossing.lane()) }

  (fleet.size - Set.of(cycles).size)
    + unserved_islands(@chart, fleet)
    + tracks.values().sum(count => max(count - most_tracks_in_a_lane, 0))
}

fn unserved_islands(chart: Chart, fleet: [Ship]) -> Size {
  claim if result == 0 { standards.serves_every_island(chart, fleet) }

  var count = 0
  for island in 0..chart.islands.size {
    if not fleet.any(ship => ship.serves(island)) { count += 1 }
  }

  count
}

// The answer takes the level's number of ships, and needs more than their first voyages.
fn Goal.answer_faults(self, fleet: [Ship], legs: [Leg]) -> Int {
  claim result >= 0
  claim if result == 0 { standards.is_good_answer(@level, fleet, legs) }

  (fewest_legs, most_legs) = levels.leg_range(@level)
  max(fewest_legs - legs.size, 0) + max(legs.size - most_legs, 0) + unmet([
    Set.of(legs.map(leg => leg.ship)).size == legs.size,
    legs.any(leg => leg.collected.day > fleet[leg.ship].cycle()),
    puzzles.lets_any_ship_leave(fleet, puzzles.posting(@chart), legs),
    not @level.has_near_miss() or legs[..legs.size - 1].any(leg => is_near_miss(fleet, leg)),
  ])
}

fn is_near_miss(fleet: [Ship], leg: Leg) -> Bool {
  claim if result { standards.another_ship_calls(fleet, leg) }

  fleet.count(ship => ship.island_on(leg.dropped.day) == leg.dropped.island) > 1
}

// A twist is no surprise unless a ship that heads for home is there to be taken in its place.
fn Goal.twist_faults(self, fleet: [Ship], first: Leg) -> Size {
  claim if result == 0 { standards.has_tempting_ship(@chart, fleet, first) }

  decoy = decoys.find(@chart, fleet, first)
  (wants_wrong_way, latest_decoy_day) = match @twist {
    :wrong_way => (true, first.collected.day + 2)
    :first_ship_leaves => (false, first.collected.day - 1)
  }

  unmet([
    puzzles.goes_wrong_way(@chart, fleet, first) == wants_wrong_way,
    decoy is some(ship) and ship.day <= latest_decoy_day,
    decoy is some(ship) and ship.is_a_real_choice(@chart, fleet, first),
  ])
}

fn unmet(wishes: [Bool]) -> Size {
  claim (result == 0) == every i in 0..wishes.size { wishes[i] }

  wishes.count(is_met => not is_met)
}
