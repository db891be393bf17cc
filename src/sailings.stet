// Invents voyages along the sea lanes, and makes small changes to them.
import random { Rng }
import ./charts { Chart, Lanes }
import ./ships { IslandId, Ship, Voyage }

pub const most_stops = 4
const day_of_sailing = 160.0  // How far a ship goes across the chart in a day, with a fair wind.

pub fn invent(edit rng: Rng, chart: Chart, lanes: Lanes) -> Voyage {
  stops = round_trip(edit rng, lanes)
  schedule(edit rng, chart, stops)
}

// Returns the ship's voyage with another starting day, other sailing times or another route.
pub fn adjust(edit rng: Rng, chart: Chart, lanes: Lanes, ship: Ship) -> Voyage {
  match rng.below(3) {
    0 => shifted(edit rng, ship.voyage)
    1 => schedule(edit rng, chart, ship.calls().map(call => call.island))
    else => invent(edit rng, chart, lanes)
  }
}

// Wanders along the lanes until it finds a loop of different islands.
fn round_trip(edit rng: Rng, lanes: Lanes) -> List<IslandId> {
  loop {
    count = rng.between(2, most_stops)
    var stops: List<IslandId> = [rng.below(lanes.size)]
    while stops.size < count {
      unvisited = lanes[stops[stops.size - 1]].filter(island => not stops.has(island))
      stops.push(rng.choice(unvisited) else break)
    }

    if lanes[stops[stops.size - 1]].has(stops[0]) { return stops }
  }
}

// Longer crossings take more days, and any of them may take a day or two extra.
fn schedule(edit rng: Rng, chart: Chart, stops: [IslandId]) -> Voyage {
  var days = List<IslandId?>()
  for i, island in stops {
    distance = chart.distance(island, stops[(i + 1) % stops.size])
    crossing = (distance / day_of_sailing).round().to_int() else panic("the chart is finite")
    days.push(island)
    days.grow_by(crossing - 1 + rng.below(3), none)
  }

  shifted(edit rng, days)
}

fn shifted(edit rng: Rng, voyage: Voyage) -> Voyage {
  shift = rng.below(voyage.size)
  List.filled_by(voyage.size, day => voyage[(day + shift) % voyage.size])
}

test "a voyage follows the lanes and stops nowhere twice, however it's adjusted" (seed: u32) {
  var rng = random.new(seed)
  chart = charts.invent(edit rng, 6)
  lanes = chart.lanes()
  var ship = Ship { name: "Petrel", voyage: invent(edit rng, chart, lanes) }
  for _ in 0..10 {
    stops = ship.calls().map(call => call.island)
    expect 2 <= stops.size <= most_stops and Set.of(stops).size == stops.size
    expect ship.crossings().all(crossing => lanes[crossing.from].has(crossing.to))
    ship.voyage = adjust(edit rng, chart, lanes, ship)
  }
}
